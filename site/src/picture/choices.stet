// Marks the squares that she can step onto, and shows where each step would leave her.
import ../rules/farm { Farm }
import ../rules/feats
import ../rules/moves { Direction, Move, Position }
import ./layout
import ./motion

// While they're faded they can still be clicked, so that a quick player loses no clicks.
pub view Choices(farm: Farm, position: Position, is_faded: Bool, on.choose: Direction) {
  live options = Direction.all.filter_map(direction => moves.step(farm, position, direction))

  <g class="choices" class.faded={is_faded}>
    for move in @options key move.direction {
      // The arrow keys and the pad do the same for anyone who isn't pointing.
      <g
        class="choice {move.direction.name}"
        role="presentation"
        on.click={on.choose(move.direction)}
      >
        <path class="target" d={layout.outline(farm.terrain, move.entry)}/>
        <g transform="translate({layout.center(farm.terrain, move.entry).svg()}) rotate({angle(move.direction)})">
          <circle class="disc" r="11"/>
          <path class="chevron" d="M -2 -5 l 5 5 l -5 5"/>
        </g>
      </g>
    }
    for move in @options key move.direction {
      if move.to.square != move.entry { <Forecast farm={farm} move={move}/> }
    }
  </g>
}

view Forecast(farm: Farm, move: Move) {
  live landing = layout.center(farm.terrain, move.to.square)

  <g class="forecast {move.direction.name}" class.crash={feats.is_crash(farm, move)}>
    <path d={layout.line_through(motion.track(farm.terrain, move))}/>
    <circle cx={@landing.x} cy={@landing.y} r="16"/>
  </g>
}

table angle(direction: Direction) -> Int {
  :right => 0
  :down  => 90
  :left  => 180
  :up    => 270
}
