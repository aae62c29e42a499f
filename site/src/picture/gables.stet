// What holds the roofs up: a turf wall, a timber gable for each roof, and hay at both ends.
import ../rules/farm { Square, Terrain }
import ./layout { eaves_height, ground_y, lane_depth, lane_lean, row_rise, row_width }

const eaves_y = -eaves_height * row_rise

// Every farm on the page shares these, so they're drawn once.
pub view Patterns() {
  <defs>
    <pattern id="herringbone" width="14" height="22" patternUnits="userSpaceOnUse">
      <rect class="peat" width="14" height="22"/>
      <path class="joints" d="M 2 0 l 9 11 l -9 11 M 0 11 h 14 M 0 0 h 14"/>
    </pattern>
    <pattern id="planks" width="13" height="10" patternUnits="userSpaceOnUse">
      <path class="seam" d="M 1 0 v 10"/>
    </pattern>
  </defs>
}

pub view Gables(terrain: Terrain) {
  live ridges = List.filled_by(terrain.rows.size, row => row).filter(row => is_ridge(terrain, row))

  <path class="wall" fill="url(#herringbone)" d={wall(terrain)}/>
  for i, row in @ridges key i {
    <g class="paint-{i % 3}" transform="translate({F64(row) * row_width} 0)">
      <Gable ridge={terrain.row(row).height}/>
    </g>
  }
  for row in 0..terrain.rows.size {
    if terrain.obstacle(Square { row, lane: terrain.lanes.size - 1 }) == :stream {
      <g transform="translate({F64(row) * row_width} 0)"><Waterfall/></g>
    }
  }
}

fn is_ridge(terrain: Terrain, row: Int) -> Bool {
  terrain.row(row).height > 0 and terrain.row(row).downhill == 0
}

fn wall(terrain: Terrain) -> Text {
  var path = "M {-row_width / 2.0} {ground_y} V {eaves_y}"
  for row in 0..terrain.rows.size {
    path.add(" {layout.edge(terrain, row, layout.front_edge(terrain), 0.5)}")
  }

  "{path} V {ground_y} Z"
}

// The bargeboards are marked with each row's height, so that a drop can be read off them.
view Gable(ridge: Int) {
  live reach = (F64(ridge) - 0.72) * row_width
  live apex = 24.0 - F64(ridge) * row_rise
  live shoulder = @apex + @reach * row_rise / row_width
  live boards = "M {-@reach} {@shoulder} L 0 {@apex} L {@reach} {@shoulder}"

  <path class="timber" d="{@boards} V {ground_y} H {-@reach} Z"/>
  <path fill="url(#planks)" d="{@boards} V {ground_y} H {-@reach} Z"/>
  <path class="bargeboard" d={@boards}/>
  for height in 1..ridge {
    for side in [-1, 1] {
      <text
        class="height"
        x={F64(side * (ridge - height)) * row_width}
        y={29.0 - F64(height) * row_rise}
      >
        "{height}"
      </text>
    }
  }
  <rect class="door" x="-15" y={ground_y - 50.0} width="30" height="49"/>
  <circle class="knob" cx="8" cy={ground_y - 24.0} r="2"/>
  for floor in 1..ridge {
    <Pane x={0} y={22 - floor * 44}/>
    for side in [-1, 1] { <Pane x={side * (floor * 56 - 12)} y={20}/> }
  }
}

view Pane(x: Int, y: Int) {
  <path class="pane" d="M {x - 11} {y - 12} h 22 v 24 h -22 Z m 11 0 v 24 m -11 -12 h 22"/>
}

view Waterfall() {
  <path
    class="fall"
    d="M -29 {eaves_y - 3.0} h 58 Q 22 0 23 {ground_y} h -46 Q -22 0 -29 {eaves_y} Z"
  />
  <path class="spray" d="M -13 {eaves_y} V {ground_y} M 0 -12 V {ground_y} M 13 -19 V {ground_y}"/>
  for x in [-21, -7, 8, 21] {
    <circle class="foam" cx={x} cy={ground_y} r={12 - x.abs() / 5}/>
  }
}

// A stack of bales that fills the given row, up to the eaves.
pub view Hay(terrain: Terrain, row: Int) {
  live left = (F64(row) - 0.5) * row_width
  live depth = F64(terrain.lanes.size)
  live bale = (ground_y - eaves_y) / 3.0

  <g class="hay">
    <path
      class="far-side"
      d="M {@left + row_width} {ground_y} V {eaves_y} l {@depth * lane_lean} {-@depth * lane_depth} v {3.0 * @bale} Z"
    />
    for lane in 0..terrain.lanes.size {
      <path class="top" d={layout.outline(terrain, Square { row, lane })}/>
      <path
        class="twine"
        d="M {layout.center(terrain, Square { row, lane }).svg()} m -25 -11 h 56 m -62 22 h 56"
      />
    }
    for level in 0..3 {
      y = eaves_y + F64(level) * @bale
      <rect x={@left} y={y} width={row_width} height={@bale} rx="4"/>
      <path class="twine" d="M {@left + 17.0} {y} v {@bale} m 24 0 v {-@bale}"/>
    }
  </g>
}
