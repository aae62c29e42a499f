// Keeps built farms in the browser. Each is saved by itself, so damage to one costs no other.
import page
import storage
import widgets/toasts
import ./rules/design { Design }
import ./rules/holding { Holding }
import ./rules/plan { Plan }

pub const max_farms = 20

live saved = storage.records<Holding>("farms")

// The oldest is first.
pub live ids = @saved.all.keys().sorted()
pub live damaged_ids = @saved.unreadable
pub live has_failed = @saved.has_failed

pub fn get(id: Str) -> Holding? { @saved.all.get(id) }

// Returns the new farm's id. If there's no room for it, this returns none.
pub fn add(farm: Holding) -> Text? {
  await until not @saved.is_loading
  if @saved.all.size >= max_farms { return none }
  id = "{Clock.now().ms().zero_pad(15)}-{page.uuid()}"
  @saved.set(id, farm)
  id
}

pub fn say_there_is_no_room() {
  toasts.show(
    "This farm isn't kept, since there are {max_farms} already. Delete one in Farms to make room.",
    duration: 12s,
  )
}

// Waits for the browser to save the latest change, and returns false if it couldn't.
pub fn finish_saving() -> Bool {
  await until @saved.is_saved or @has_failed
  not @has_failed
}

// Returns false if that farm is no longer kept.
pub fn revise(id: Str, design: Design) -> Bool { @saved.change(id, it => it.revise(design)) }

pub fn note_finish(id: Str, played: Plan, moves: Size) {
  @saved.change(id, it => it.count_finish(played, moves))
}

pub fn remove(id: Str) { @saved.remove(id) }
