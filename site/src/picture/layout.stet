// Where things go in the picture. The camera faces the gables from a little above and to the right,
// so each lane is drawn higher than the one in front of it, and no roof hides another.
import ../rules/farm { Square, Terrain }

pub const row_width = 58.0
pub const row_rise = 48.0
pub const lane_depth = 56.0
pub const lane_lean = 15.0

// The valleys are level with the eaves, which are half a row below the middle of the lowest row.
pub const eaves_height = 0.5
pub const ground_y = 52.0

pub data Point { x: F64, y: F64 }
pub data Frame { x: F64, y: F64, width: F64, height: F64 }

pub fn Point.moved(self, right: F64, down: F64) -> Point { Point { x: @x + right, y: @y + down } }

// The point that's this part of the way to another.
pub fn Point.toward(self, other: Point, part: F64) -> Point {
  @moved((other.x - @x) * part, (other.y - @y) * part)
}

// The point as an SVG path or transform spells it.
pub fn Point.svg(self) -> Text { "{@x.to_fixed(1)} {@y.to_fixed(1)}" }

// A whole number is the middle of a row or a lane.
pub fn project(terrain: Terrain, row: F64, lane: F64, height: F64) -> Point {
  depth = front_edge(terrain) - lane
  Point { x: row * row_width + depth * lane_lean, y: -height * row_rise - depth * lane_depth }
}

pub fn front_edge(terrain: Terrain) -> F64 { F64(terrain.lanes.size) - 0.5 }

// Slopes are straight, valleys are flat and ridges are rounded.
pub fn surface_height(terrain: Terrain, row: F64) -> F64 {
  nearest = terrain.row(row.round().to_int_clamped(-1, terrain.rows.size))
  offset = row - row.round()
  if nearest.height == 0 { return eaves_height }
  if nearest.downhill == 0 { return F64(nearest.height) - 0.25 - offset * offset }
  F64(nearest.height) - offset * F64(nearest.downhill)
}

pub fn on_surface(terrain: Terrain, row: F64, lane: F64) -> Point {
  project(terrain, row, lane, surface_height(terrain, row))
}

pub fn center(terrain: Terrain, square: Square) -> Point {
  on_surface(terrain, F64(square.row), F64(square.lane))
}

// The path around a square.
pub fn outline(terrain: Terrain, square: Square) -> Text {
  (row, front, back) = (F64(square.row), F64(square.lane) + 0.5, F64(square.lane) - 0.5)
  "M {on_surface(terrain, row - 0.5, front).svg()} {edge(terrain, square.row, front, 0.5)}"
    + " L {on_surface(terrain, row + 0.5, back).svg()} {edge(terrain, square.row, back, -0.5)} Z"
}

// The piece of a path that crosses a row, to the side of it that `toward` gives.
pub fn edge(terrain: Terrain, row: Int, lane: F64, toward: F64) -> Text {
  control = project(terrain, F64(row), lane, max(F64(terrain.row(row).height), eaves_height))
  "Q {control.svg()} {on_surface(terrain, F64(row) + toward, lane).svg()}"
}

// All of the farm, with room for the crowd below it and the score above it.
pub fn wide_shot(terrain: Terrain) -> Frame {
  top = -F64(terrain.roofs.max() else 0) * row_rise - F64(terrain.lanes.size) * lane_depth - 95.0
  width = (F64(terrain.rows.size) + 3.0) * row_width + F64(terrain.lanes.size) * lane_lean
  Frame { x: -2.0 * row_width, y: top, width, height: ground_y + 78.0 - top }
}

// The same without the crowd, and with just enough sky for a chimney.
pub fn close_shot(terrain: Terrain) -> Frame {
  wide = wide_shot(terrain)
  Frame {
    x: wide.x + 20.0,
    y: wide.y + 65.0,
    width: wide.width - 40.0,
    height: wide.height - 128.0,
  }
}

pub fn line_through(points: [Point]) -> Text { "M " + points.map(point => point.svg()).join(" L ") }
