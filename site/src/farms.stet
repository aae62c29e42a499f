// The list of farms: the season's, and below them the ones that are kept.
import icons { Icon }
import widgets/dialog
import ./game
import ./inspector { Stamp }
import ./panels
import ./picture/gables { Gables }
import ./picture/layout
import ./picture/medal { Medal }
import ./picture/roofs { PlannedRoofs }
import ./records
import ./rules/design { Design }
import ./rules/holding { Holding }
import ./rules/plan { Plan }
import ./rules/season { Round }
import ./rules/standings
import ./rules/venue { Venue }
import ./sharing
import ./shelf
import ./workshop

pub view Farms() {
  <button class="primary" on.click={await build_from(design.starter)}>
    <Icon name={icons.hammer}/>"Build a farm"
  </button>
  <div class="fixtures">
    for round in Round.all { <Fixture round={round}/> }
  </div>
  <h3>"Your farms " <small>"{shelf.ids.size} of {shelf.max_farms}"</small></h3>
  if shelf.has_failed {
    <p class="unsaved" role="status">
      "The latest changes to your farms aren't saved, and will go on a reload. Share gives a link that lasts."
    </p>
  }
  <div class="fixtures" tabindex="-1">
    for id in shelf.ids key id {
      if shelf.get(id) is some(farm) { <Kept id={id} farm={farm}/> }
    }
    for id in shelf.damaged_ids key id {
      <p class="damaged">
        "A saved farm is damaged, and can't be opened."
        <button class="ghost small" on.click={await delete(id, "the damaged farm")}>
          <Icon name={icons.trash_2}/>"Delete"
        </button>
      </p>
    }
    if shelf.ids.is_empty() {
      <p class="muted">"None yet. Build one, or copy any farm above."</p>
    }
  </div>
}

fn build_from(first: Design, kept_as: Text? = none) {
  panels.close()
  if await workshop.leave() { workshop.open(first, kept_as) }
}

fn choose(venue: Venue) {
  panels.close()
  if not await workshop.leave() { return }

  // Choosing the farm that she's in the middle of doesn't throw that attempt away.
  if venue != game.venue or game.attempt.is_won() { game.start(venue) }
}

fn delete(id: Text, name: Text) {
  is_sure = await dialog.confirm(
    "Delete {name}?",
    detail: "Any best score and medal go with it.",
    accept: "Delete it",
    is_destructive: true,
  )
  if is_sure { shelf.remove(id) }
}

view Fixture(round: Round) {
  <div class="listing">
    <button
      class="plain fixture {round.name}"
      aria-current={game.venue == :season(round)}
      on.click={await choose(:season(round))}
    >
      <Thumbnail plan={round.plan()}/>
      <span><b>"{round.stage}: {round.place}"</b><small>{round.title}</small></span>
      if records.lifetime.best(round) is some(best) { <small class="best">"{best} moves"</small> }
      if records.lifetime.prize(round) is some(prize) { <Medal prize={prize}/> }
    </button>
    <button
      class="plain copy"
      aria-label="Copy {round.place}"
      on.click={await build_from(design.copy_of(round))}
    >
      <Icon name={icons.copy_plus}/>"Copy"
    </button>
  </div>
}

view Kept(id: Text, farm: Holding) {
  live name = farm.design.name
  live inspection = inspector.watch(farm.design.plan)
  live approved = inspector.approval_of(farm.design)

  <article class="kept" aria-current={game.venue is :kept(_, current) and current == id}>
    <div class="summary">
      <Thumbnail plan={farm.design.plan}/>
      <span><b>{@name}</b><Stamp verdict={@inspection.verdict}/></span>
      if @approved is some(approved) and farm.best is some(best) {
        <small class="best">{best.with_noun("move", "moves")}</small>
        <Medal prize={standings.prize(best, approved.perfect)}/>
      }
    </div>
    <div class="deeds">
      if @approved is some(approved) {
        <button
          class="primary small"
          aria-label="Play {@name}"
          on.click={await choose(:kept(approved, id))}
        >
          <Icon name={icons.play}/>"Play"
        </button>
        <button class="ghost small" aria-label="Share {@name}" on.click={sharing.share(approved)}>
          <Icon name={icons.share_2}/>"Share"
        </button>
      }
      <button
        class="ghost small"
        aria-label="Edit {@name}"
        on.click={await build_from(farm.design, id)}
      >
        <Icon name={icons.pencil}/>"Edit"
      </button>
      <button
        class="ghost small"
        aria-label="Copy your {@name}"
        on.click={await build_from(farm.design)}
      >
        <Icon name={icons.copy_plus}/>"Copy"
      </button>
      <button class="ghost small" aria-label="Delete {@name}" on.click={await delete(id, @name)}>
        <Icon name={icons.trash_2}/>"Delete"
      </button>
    </div>
  </article>
}

view Thumbnail(plan: Plan) {
  live terrain = plan.buildings()
  live frame = layout.wide_shot(@terrain)

  <svg
    class="thumbnail"
    viewBox="{@frame.x} {@frame.y} {@frame.width} {@frame.height}"
    aria-hidden="true"
  >
    <PlannedRoofs plan={plan} terrain={@terrain}/>
    <Gables terrain={@terrain}/>
  </svg>
}
