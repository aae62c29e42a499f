// Keeps built farms in the browser. Each is saved by itself, so damage to one costs no other.
import json
import page
import storage
import widgets/toasts
import ./rules/design { Design, Draft }
import ./rules/holding { Holding }
import ./rules/plan { Plan }

pub const max_farms = 20

// A change shows here at once. If it can't be saved, it's tried again along with the next one.
live saved = storage.records<Holding>("farms")

// These are the same records, but nothing is changed through them, so they're what a reload finds.
live on_disk = storage.records<Holding>("farms")
var last_on_disk = Map<Text, Holding>()

// The versions that failed to save, and then lost their place to another tab's.
pub var displaced: List<Draft> = []

// The oldest is first.
pub live ids = @saved.all.keys().sorted()
pub live damaged_ids = @saved.unreadable
pub live has_failed = @saved.has_failed

pub fn get(id: Str) -> Holding? { @saved.all.get(id) }

pub fn would_outlast_reload(id: Str) -> Bool {
  get(id) is some(farm) and @on_disk.all.get(id)?.design == farm.design
}

// Returns the new farm's id. If there's no room for it, this returns none.
pub fn add(farm: Holding) -> Text? {
  await until not @saved.is_loading
  if @saved.all.size >= max_farms { return none }
  id = "{Clock.now().ms().zero_pad(15)}-{page.uuid()}"
  @saved.set(id, farm)
  id
}

pub fn say_there_is_no_room() {
  toasts.show(
    "This farm isn't kept, since there are {max_farms} already. Delete one in Farms to make room.",
    duration: 12s,
  )
}

pub fn save_again(id: Str) {
  if get(id) is some(farm) { @saved.set(id, farm) }
}

// Returns false if that farm is no longer kept.
pub fn revise(id: Str, design: Design) -> Bool { @saved.change(id, it => it.revise(design)) }

pub action note_finish(id: Text, played: Plan, moves: Size) {
  queue if running

  await catch_up(id)
  @saved.change(id, it => it.count_finish(played, moves))
}

pub fn remove(id: Str) { @saved.remove(id) }

// Tabs don't hear of each other's saves while local storage is full. So a farm is read afresh
// before it's changed.
pub fn catch_up(id: Text) {
  :found(file) = await Storage.get_file("farms/{id}") else return
  text = await Files.read_text(file) else return
  newer = json.try_decode<Holding>(text) else return
  if @last_on_disk.get(id) is some(seen) and newer != seen { redo_on(newer, id, seen.design) }
}

// A change that failed to save would be written over whatever another tab has kept since. So it's
// made again on that tab's version, as soon as that's heard of.
task follow_other_tabs {
  restart on @on_disk.all

  before = replace(edit @last_on_disk, @on_disk.all)
  if not @has_failed { return }
  for id, seen in before {
    if @on_disk.all.get(id) is some(newer) and newer != seen { redo_on(newer, id, seen.design) }
  }
}

// `seen` is the design that was on disk before `newer`. A deletion holds only for that design.
fn redo_on(newer: Holding, id: Str, seen: Design) {
  late = get(id) else {
    if newer.design != seen { @saved.set(id, newer) }
    return
  }

  var farm = newer
  farm.take_late_change(late, seen)
  @saved.set(id, farm)
  if late.design != seen and late.design != farm.design { offer_as_new(late) }
}

action offer_as_new(farm: Holding) {
  overlap if running

  @displaced.push(farm.design)
  while await toasts.show_with_button(
    "Your changes to {farm.design.name} weren't saved, and another tab has since changed that farm. Yours can be kept as a new one.",
    "Keep mine",
    kind: :warning,
    duration: 0s,
  ) {
    if await add(farm) is not none { return }
    say_there_is_no_room()
  }
}
