// The farm that's being built, drawn to be painted on.
import ./picture/gables { Gables, Hay, Patterns }
import ./picture/landscape { Backdrop }
import ./picture/layout
import ./picture/roofs { PlannedRoofs }
import ./picture/sheep { Ewe }
import ./picture/motion
import ./rules/farm { Square }
import ./rules/marks { Mark }
import ./rules/moves { Direction }
import ./workshop { Gesture }

pub var brush = Mark.grass

// Whether the brush was last tried where it doesn't belong.
pub var is_misplaced = false

var aim = Square { row: 0, lane: 0 }
var strokes = 0
var is_dragging = false

live plan = workshop.draft.plan
live terrain = @plan.buildings()

// The keys' square, which stays on the farm as that shrinks.
live cursor = nearest(@aim)

fn nearest(square: Square) -> Square {
  Square {
    row: square.row.clamp(0, @terrain.rows.size - 1),
    lane: square.lane.clamp(0, @terrain.lanes.size - 1),
  }
}

pub fn pick_up(mark: Mark) {
  @brush = mark
  @is_misplaced = false
}

pub fn move_cursor(direction: Direction) { aim_at(moves.neighbor(@cursor, direction)) }

fn aim_at(square: Square) {
  @aim = nearest(square)
  Window.focus("spot-{@aim.lane}-{@aim.row}")
}

fn paint(square: Square, gesture: Gesture = :single) {
  @aim = square
  @is_misplaced = not workshop.allows(:paint(square, @brush))
  workshop.make(:paint(square, @brush), gesture)
}

task end_stroke {
  run while @is_dragging

  await Window.wait_for(["pointerup", "pointercancel", "blur"])
  @is_dragging = false
}

pub view Plot(rings: [Square], children: view()) {
  live frame = layout.close_shot(@terrain)

  // Otherwise the first Space would press the button that opened Farms.
  task take_focus { aim_at(Square { row: 0, lane: 0 }) }

  <div class="plot {workshop.draft.weather.name}">
    <Backdrop weather={workshop.draft.weather}/>
    <div class="scroller">
      <svg
        class="site"
        style.--frame-width={@frame.width}
        style.--frame-height={@frame.height}
        viewBox="{@frame.x} {@frame.y} {@frame.width} {@frame.height}"
        role="group"
        aria-label="The farm's squares"
      >
        <g class="drawing" aria-hidden="true">
          <Patterns/>
          <Hay terrain={@terrain} row={-1}/>
          <PlannedRoofs plan={@plan} terrain={@terrain}/>
          <Gables terrain={@terrain}/>
          <Hay terrain={@terrain} row={@terrain.rows.size}/>
          if @plan.find(:start) is some(start) { <Starter start={start}/> }
          for square in rings key (square.lane, square.row) {
            center = layout.center(@terrain, square)
            <circle class="ring" cx={center.x} cy={center.y} r="20"/>
          }
        </g>
        for square in @terrain.squares() key (square.lane, square.row) {
          <Spot square={square} is_ringed={rings.has(square)}/>
        }
      </svg>
    </div>
    children()
  </div>
}

view Starter(start: Square) {
  live pose = motion.resting(@terrain, start, 1)

  <g transform="translate({@pose.at.svg()}) rotate({@pose.tilt.to_fixed(1)}) translate(0 15)">
    <Ewe stance={:standing}/>
  </g>
}

// A mouse paints as it's dragged. A finger paints by tapping, since dragging scrolls a wide farm.
view Spot(square: Square, is_ringed: Bool) {
  live remark = if is_ringed { ", never eaten" } else { "" }
  live holds = @plan.mark_at(square)?.label else ""

  <path
    id="spot-{square.lane}-{square.row}"
    class="spot"
    d={layout.outline(@terrain, square)}
    role="button"
    aria-label="Square {square.row + 1} of lane {square.lane + 1}{@remark}: {@holds}"
    tabindex={if square == @cursor { 0 } else { -1 }}
    on.pointerdown={
      if event.touch or event.pen or event.button != 0 { return }
      @strokes += 1
      @is_dragging = true
      paint(square, :stroke(@strokes))
    }
    on.pointerenter={if @is_dragging { paint(square, :stroke(@strokes)) }}
    on.click={paint(square)}
    on.keydown.enter.prevent={paint(square)}
    on.keydown.space.prevent={paint(square)}
    on.focus={@aim = square}
  />
}
