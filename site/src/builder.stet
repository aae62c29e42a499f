// The builder, which takes the place of the television picture while a farm is being built.
import icons { Icon }
import widgets/shortcuts { Command }
import ./inspector { Inspector }
import ./picture/roofs { Swatch }
import ./plot { Plot }
import ./rules/design { Design }
import ./rules/farm { Square }
import ./rules/inspection { max_green }
import ./rules/marks { Mark }
import ./rules/moves { Direction }
import ./sharing
import ./specification { Specification }
import ./workshop

pub type Order = aim(Direction) | pick_up(Mark) | undo

const commands: List<Command<Order>> = Direction.all.map(way => Command {
  id: Order.aim(way),
  label: "Aim {way.name}",
  keys: way.name,
})
  + Mark.all.map(mark => Command {
    id: Order.pick_up(mark),
    label: mark.label,
    keys: key_for(mark),
  })
  + [
    Command { id: Order.undo, label: "Undo", keys: "z" },
    Command { id: Order.undo, label: "Undo", keys: "mod+z" },
  ]

fn key_for(mark: Mark) -> Text { "{Int(mark) + 1}" }

var listener = shortcuts.Listener()

pub fn press(event: KeyEvent) {
  match @listener.press(event, commands) {
    some(:aim(direction)) => plot.move_cursor(direction)
    some(:pick_up(mark)) => plot.pick_up(mark)
    some(:undo) => workshop.take_back()
    none => return
  }
}

pub view Builder() {
  live green = workshop.draft.plan.green_count()
  live inspection = inspector.watch(workshop.draft.plan)
  live rings: List<Square> = if @inspection.verdict is some(:ungrazable(squares)) {
    squares
  } else {
    []
  }

  <div class="builder">
    <Plot rings={@rings}>
      <div class="overlay">
        <p class="tally" class.over={@green > max_green}>
          <span>"Green squares "</span><b>"{@green}/{max_green}"</b>
        </p>
        <button class="small" disabled={not workshop.can_undo} on.click={workshop.take_back()}>
          <Icon name={icons.undo_2}/>"Undo"
        </button>
        <button class="small" on.click={_ = await workshop.leave()}>
          <Icon name={icons.x}/>"Leave"
        </button>
      </div>
      if workshop.costs_medal {
        <p class="caution" role="status">
          "Keeping or playing this change gives up her medal here."
        </p>
      }
    </Plot>
    <Brushes/>
    <div class="report">
      <Inspector verdict={@inspection.verdict}/>
      <Deeds/>
    </div>
    <aside>
      <h2>"Build a farm"</h2>
      <Specification/>
    </aside>
  </div>
}

view Deeds() {
  live named = Design.of(workshop.draft)

  <div class="deeds">
    <button
      disabled={@named is none or workshop.is_kept}
      on.click={await workshop.keep(@named else return)}
    >
      if workshop.is_kept {
        <Icon name={icons.check}/>"Kept"
      } else {
        <Icon name={icons.save}/>"Keep"
      }
    </button>
    if @named is some(design) and inspector.approval_of(design) is some(farm) {
      <button on.click={sharing.share(farm)}><Icon name={icons.share_2}/>"Share"</button>
      <button class="play" on.click={await workshop.play(farm)}>
        <Icon name={icons.play}/>"Play"
      </button>
    }
  </div>
}

view Brushes() {
  live place = if plot.brush.is_for_valleys() { "in a valley" } else { "on a roof" }

  <div class="paints">
    <div class="brushes" role="group" aria-label="What to paint">
      for mark in Mark.all {
        <button
          class="plain"
          aria-label={mark.label}
          aria-pressed={mark == plot.brush}
          on.click={plot.pick_up(mark)}
        >
          <Swatch mark={mark}/>{mark.label}<kbd>{key_for(mark)}</kbd>
        </button>
      }
    </div>
    <p class="advice" class.misplaced={plot.is_misplaced} role="status">
      if plot.is_misplaced { "Not there. " }
      "{plot.brush.label} goes {@place}."
      <span>" Click or drag to paint, or use the arrow keys and Space."</span>
    </p>
  </div>
}
