// Keeps built farms in the browser. Each is saved by itself, so damage to one costs no other.
import page
import storage
import widgets/toasts
import ./disk { Update }
import ./rules/design { Design, Draft }
import ./rules/holding { Holding }
import ./rules/plan { Plan }

pub const max_farms = 20

// The farms as this tab shows them, which isn't always as they're saved. A change shows here at
// once. If it can't be saved it stays, and is tried again along with the next one.
live shown = storage.records<Holding>(disk.collection)

// The oldest is first.
pub live ids = @shown.all.keys().sorted()
pub live damaged_ids = @shown.unreadable
pub live has_failed = @shown.has_failed

pub fn get(id: Str) -> Holding? { @shown.all.get(id) }

// Whether a farm's design is really saved. A write takes a moment, and storage says only that some
// change has failed and not which, so the answer depends on what it's wanted for:
//
// - `looks_kept` is for the builder's "Kept". That doesn't wait for the write, but gives way to
//   Keep while anything has failed, since Keep tries it all again.
// - `needs_retry` is for "Keep this farm", which comes back only if this very farm has failed.
// - `outlasts_reload` is for promising that it's kept, or dropping its link, which need certainty.
pub table SaveState  | looks_kept: Bool | needs_retry: Bool | outlasts_reload: Bool {
  being_written      | true             | false             | false
  saved              | true             | false             | true
  saved_amid_failure | false            | false             | true
  failed             | false            | true              | false
}

pub fn save_state(id: Str) -> SaveState {
  if get(id) is some(farm) and disk.farms.get(id)?.design == farm.design {
    if @has_failed { :saved_amid_failure } else { :saved }
  } else {
    if @has_failed { :failed } else { :being_written }
  }
}

// Returns the new farm's id. If there's no room for it, this returns none.
pub fn add(farm: Holding) -> Text? {
  await until not @shown.is_loading
  if @shown.all.size >= max_farms { return none }
  id = "{Clock.now().ms().zero_pad(15)}-{page.uuid()}"
  @shown.set(id, farm)
  id
}

pub fn say_there_is_no_room() {
  toasts.show(
    "This farm isn't kept, since there are {max_farms} already. Delete one in Farms to make room.",
    duration: 12s,
  )
}

pub fn save_again(id: Str) {
  if get(id) is some(farm) { @shown.set(id, farm) }
}

// Returns false if that farm is no longer kept, or if `unless` holds of its newest version. That's
// asked only after the wait, since this tab may have changed the farm meanwhile too.
pub fn revise(id: Text, design: Design, unless: fn() -> Bool) -> Bool {
  await catch_up(id)
  not unless() and @shown.change(id, it => it.revise(design))
}

pub action note_finish(id: Text, played: Plan, moves: Size) {
  queue if running

  await catch_up(id)
  @shown.change(id, it => it.count_finish(played, moves))
}

pub fn remove(id: Str) { @shown.remove(id) }

// A farm is read afresh before it's revised or scored, in case another tab has saved it unheard.
fn catch_up(id: Text) {
  if await disk.read_afresh(id) is some(update) { redo_on(update) }
}

// A change that failed to save would be written over whatever another tab has kept since. So it's
// made again on that tab's version, as soon as that's heard of.
task follow_other_tabs {
  restart on disk.farms

  updates = disk.take_updates()
  if not @has_failed { return }
  for update in updates { redo_on(update) }
}

// Makes this tab's change again on the newer version. A deletion holds only for the design it saw.
fn redo_on(take update: Update) {
  Update { id, seen, newer } = take update
  late = get(id) else {
    if newer.design != seen { @shown.set(id, newer) }
    return
  }

  var farm = newer
  farm.take_late_change(late, seen)
  @shown.set(id, farm)
  if late.design != seen and late.design != farm.design { offer_as_new(late) }
}

// The designs that failed to save, and then lost their place to another tab's. Answering the notice
// removes none, since a builder that still holds one has to ask before it drops it.
var displaced = Set<Draft>()

pub fn was_displaced(draft: Draft) -> Bool { @displaced.has(draft) }

action offer_as_new(farm: Holding) {
  overlap if running

  @displaced.add(farm.design)
  while await toasts.show_with_button(
    "Your changes to {farm.design.name} weren't saved, and another tab has since changed that farm. Yours can be kept as a new one.",
    "Keep mine",
    kind: :warning,
    duration: 0s,
  ) {
    if await add(farm) is not none { return }
    say_there_is_no_room()
  }
}
