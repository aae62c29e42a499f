// The television picture.
import ./game
import ./graphics { Banner, Scoreboard, SpeedGun }
import ./picture/choices { Choices }
import ./picture/farmer { Farmer }
import ./picture/gables { Gables, Hay, Patterns }
import ./picture/landscape { Backdrop, Crowd }
import ./picture/layout
import ./picture/roofs { Roofs }
import ./picture/sheep { Ewe }
import ./picture/telestrator { Ring, Scribbles }
import ./rules/farm { Farm }
import ./rules/feats
import ./rules/moves { Direction, Position }

pub view Screen() {
  // On a narrow screen the camera follows her, unless the viewer asks to see the whole farm.
  var is_wide_shot = false

  <div class="screen {game.venue.weather().name}" class.wide-shot={@is_wide_shot}>
    <Backdrop weather={game.venue.weather()}/>
    <Scene/>
    if game.shot is :reviewing(_) { <div class="videotape"></div> }
    <Scoreboard/>
    <SpeedGun/>
    <button
      class="lens small"
      aria-pressed={@is_wide_shot}
      on.click={@is_wide_shot = not @is_wide_shot}
    >
      "Wide shot"
    </button>
    <Banner/>
  </div>
}

view Scene() {
  live frame = layout.wide_shot(game.farm.terrain)
  live square = game.attempt.position().square
  live reach = reach_of_shot(game.farm, game.attempt.position())

  <svg
    class="scene"
    class.close-up={game.shot is :replaying(_, move) and feats.is_showpiece(game.farm, move)}
    style.--frame-width={@frame.width}
    style.--frame-height={@frame.height}
    style.--ewe-x={game.pose.at.x - @frame.x}
    style.--ewe-y={game.pose.at.y - @frame.y}
    style.--reach-left={@reach.0}
    style.--reach-right={@reach.1}
    viewBox="{@frame.x} {@frame.y} {@frame.width} {@frame.height}"
    preserveAspectRatio="xMidYMax meet"
    role="img"
    aria-label="Sóley is on square {@square.row + 1} of lane {@square.lane + 1}"
  >
    <Patterns/>
    <Hay terrain={game.farm.terrain} row={-1}/>
    <Roofs farm={game.farm} position={game.shown_position}/>
    <Gables terrain={game.farm.terrain}/>
    <Hay terrain={game.farm.terrain} row={game.farm.terrain.rows.size}/>
    <Crowd frame={@frame} is_cheering={game.shown_position.is_clean()}/>
    if game.analyzed is some(move) { <Scribbles farm={game.farm} move={move}/> }
    if game.shot is :advising(:step(direction)) {
      <Ring center={layout.center(game.farm.terrain, moves.neighbor(@square, direction))}/>
    }
    if not game.attempt.is_won() {
      <Choices
        farm={game.farm}
        position={game.attempt.position()}
        is_faded={game.filmed is not none}
        on.choose={game.go(value)}
      />
    }
    <Farmer pose={game.farmer_pose}><Competitor/></Farmer>
  </svg>
}

// How far the picture has to reach to her left and her right, to have every warning ring in it.
fn reach_of_shot(farm: Farm, position: Position) -> (F64, F64) {
  // The squares beside her stay in it too, to be tapped.
  var left = layout.row_width, right = layout.row_width
  for direction in Direction.all {
    move = moves.step(farm, position, direction) else continue
    if not feats.is_crash(farm, move) { continue }
    offset =
      layout.center(farm.terrain, move.to.square).x - layout.center(farm.terrain, position.square).x
    (left, right) = (max(left, -offset), max(right, offset))
  }

  (left + layout.row_width / 2.0, right + layout.row_width / 2.0)
}

// Her feet are a little below the middle of her square, so that her body is over it.
view Competitor() {
  <g class="ewe" transform="translate({game.pose.at.svg()})">
    <g transform="rotate({game.pose.tilt.to_fixed(1)}) scale({game.pose.facing} 1) translate(0 15)">
      <Ewe stance={game.pose.stance}/>
    </g>
  </g>
}
