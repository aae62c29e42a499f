// The keys and the buttons.
import icons { Icon }
import widgets/shortcuts { Command }
import ./game
import ./rules/moves { Direction }

pub type Order = go(Direction) | call_farmer | review | review_mistake | hint | restart

pub const commands: List<Command<Order>> = [
  Command { id: :go(:left), label: "Step left", keys: "left" },
  Command { id: :go(:right), label: "Step right", keys: "right" },
  Command { id: :go(:up), label: "Step to the lane behind", keys: "up" },
  Command { id: :go(:down), label: "Step to the lane in front", keys: "down" },
  Command { id: :call_farmer, label: "Call the farmer, when she's stuck", keys: "f" },
  Command { id: :review, label: "Undo, by video review", keys: "z" },
  Command { id: :review_mistake, label: "Review back to the mistake", keys: "b" },
  Command { id: :hint, label: "Ask Þórdís for a hint", keys: "h" },
  Command { id: :restart, label: "Start over", keys: "r" },
]

var listener = shortcuts.Listener()

pub fn press(event: KeyEvent) {
  order = @listener.press(event, commands) else return

  // Every bite matters, so a key that's held down takes only one.
  if event.repeat { return }
  match order {
    :go(direction) => game.go(direction)
    :call_farmer => game.call_farmer()
    :review => game.review_last_move()
    :review_mistake => game.review_mistake()
    :hint => game.ask_for_hint()
    :restart => game.start(game.venue)
  }
}

pub view Controls() {
  <div class="controls">
    <div class="actions">
      <button disabled={not game.can_review} on.click={game.review_last_move()}>
        <Icon name={icons.rewind}/>"Undo: video review"
      </button>
      <button disabled={not game.is_in_contention} on.click={game.ask_for_hint()}>
        <Icon name={icons.lightbulb}/>"Hint: ask Þórdís"
      </button>
      <button disabled={game.attempt.turns.is_empty()} on.click={game.start(game.venue)}>
        <Icon name={icons.rotate_ccw}/>"Start over"
      </button>
    </div>
    <div class="pad">
      <Arrow direction={:up}><Icon name={icons.arrow_up}/></Arrow>
      <Arrow direction={:left}><Icon name={icons.arrow_left}/></Arrow>
      <Arrow direction={:down}><Icon name={icons.arrow_down}/></Arrow>
      <Arrow direction={:right}><Icon name={icons.arrow_right}/></Arrow>
    </div>
  </div>
}

view Arrow(direction: Direction, children: view()) {
  <button class="{direction.name}" aria-label="Step {direction.name}" on.click={game.go(direction)}>
    children()
  </button>
}
