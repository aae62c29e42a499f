// The state of the builder: the farm that's being built, and its earlier versions.
import extra/undo
import widgets/dialog
import ./game
import ./rules/design { Design, Draft }
import ./rules/edits { Edit }
import ./rules/holding { Holding }
import ./rules/season { Weather }
import ./rules/venue { Approved, Venue }
import ./shelf

// The edits of one gesture are undone together.
pub type Gesture = single | typing | stroke(number: Int)

type Keeping = kept(id: Text) | declined | no_room

pub var is_open = false
pub var draft: Draft = design.starter

// The farm as this builder opened it or last kept it.
var unchanged: Draft = design.starter
var history = undo.History<Draft>.new(max_steps: Size.largest())
var last_gesture = Gesture.single

// The kept farm that's being edited, if it isn't a new one.
var id: Text? = none
live on_shelf = if @id is some(id) { shelf.get(id) } else { none }

// Once another tab has changed that farm, it's no longer this builder's to replace.
live is_stale = @on_shelf is some(farm) and farm.design != @unchanged
live original = if @is_stale { none } else { @on_shelf }

// An unchanged draft can be lost too, if it failed to save and another version took its place.
live has_work_to_lose = @draft != @unchanged or (@is_stale and shelf.was_displaced(@draft))

pub live can_undo = @history.can_undo()

pub live is_kept =
  @id is some(id) and @original?.design == @draft and shelf.save_state(id).looks_kept

pub live costs_medal =
  @original is some(farm) and farm.best is not none and farm.design.plan != @draft.plan

pub fn open(first: Design, kept_as: Text?) {
  @is_open = true
  @id = kept_as
  @draft = first
  @unchanged = first
  @history.clear()
  @last_gesture = :single
}

// Returns false if there are changes to lose, and the player would rather go on building.
pub fn leave() -> Bool {
  if @is_open and @has_work_to_lose {
    is_sure = await dialog.confirm(
      "Discard your changes?",
      detail: "They haven't been kept.",
      accept: "Discard",
      decline: "Go on building",
      is_destructive: true,
    )
    if not is_sure { return false }
  }

  @is_open = false
  true
}

pub fn keep(design: Design) {
  if await shelve(design) == :no_room { shelf.say_there_is_no_room() }
}

fn shelve(design: Design) -> Keeping {
  if @id is some(known) and await shelf.revise(known, design, unless: () => @is_stale) {
    @unchanged = design
    return :kept(known)
  }

  if @is_stale and @on_shelf is some(newer) {
    is_sure = await dialog.confirm(
      "Keep this version as a new farm?",
      detail: "This farm has been changed in another tab, and is now kept as {newer.design.name}. That version and any medal of its own stay either way.",
      accept: "Keep as a new farm",
      decline: "Go on building",
    )
    if not is_sure { return :declined }
  }

  added = await shelf.add(Holding(design)) else return :no_room
  @id = added
  @unchanged = design
  :kept(added)
}

// The farm is kept too, so that her score has somewhere to go.
pub fn play(farm: Approved) {
  next: Venue = match await shelve(farm.design) {
    :kept(known) => :kept(farm, known)
    :declined => return
    :no_room => {
      is_sure = await dialog.confirm(
        "Play it without keeping it?",
        detail: "This farm isn't kept, since there are {shelf.max_farms} already, and it will be lost when she goes to another. Delete one in Farms to make room.",
        accept: "Play it unkept",
        decline: "Go on building",
        is_destructive: true,
      )
      if not is_sure { return }
      :unkept(farm, none)
    }
  }

  @is_open = false
  game.start(next)
}

pub fn allows(change: Edit) -> Bool { edits.apply(@draft.plan, change) is not none }

pub fn make(change: Edit, gesture: Gesture = :single) {
  if edits.apply(@draft.plan, change) is some(plan) { revise(Draft { ..@draft, plan }, gesture) }
}

pub fn rename(name: Str) { revise(Draft { ..@draft, name }, :typing) }

pub fn set_weather(weather: Weather) { revise(Draft { ..@draft, weather }, :single) }

fn revise(next: Draft, gesture: Gesture) {
  if next == @draft { return }
  if gesture == :single or gesture != @last_gesture { @history.record(@draft) }
  @last_gesture = gesture
  @draft = next
}

pub fn take_back() {
  @history.undo(edit @draft)
  @last_gesture = :single
}
