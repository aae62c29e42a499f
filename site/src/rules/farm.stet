// The shape of a farm, which doesn't change while it's grazed.
//
// Rows run along the eaves, and are counted from the left across every roof and valley, so a whole
// row is at one height. Lanes cross the roofs, and are counted from the back.
import ./marks { Mark }

// A farm's tufts are numbered, so that the ones that are left fit in the bits of a u32.
pub type Tuft = Int where 0 <= it < 32

// A height is counted in rows above the valleys.
pub type Height = Int where 0 <= it <= 9

// This is -1 for leftward, 1 for rightward and 0 for neither.
pub type Heading = Int where -1 <= it <= 1

pub data Square { row: Int, lane: Int }
pub type Obstacle = chimney | stream | ram | hay
pub type Ground = turf(Tuft) | earth | obstacle(Obstacle)

// Ridges and valleys are level, so they have no way downhill.
pub data Row { height: Height = 0, downhill: Heading = 0 }

// The roofs and what's on each square. Even a map with no start or buttercup has this much.
pub type Terrain {
  // The height of each roof's ridge, from left to right.
  pub readonly roofs: List<Height>,
  pub readonly rows: List<Row>,
  pub readonly lanes: List<List<Ground>>,
  pub readonly tuft_count: Int,
}
  // The rows have the shape of these roofs, and each lane crosses them all.
  claim is_roofline(@rows) and has_ridges(@rows, @roofs)
  claim every lane in @lanes { crosses(lane, @rows) }
  // Each green square has a number of its own, and no number is spare.
  claim 0 <= @tuft_count <= 32 and is_numbered(@lanes, @tuft_count)

pub type Farm {
  pub readonly terrain: Terrain,
  pub readonly start: Square,
  pub readonly buttercup: Square,
}

// Builds a farm from a map with a line of marks for each lane. A mistake in the map is a panic. The
// build tries the season's, and a player's gets here only once it's finished and within the limits.
pub fn Farm.new(roofs: [Height], map: [Str]) -> Farm {
  claim result.terrain.roofs == roofs and result.terrain.lanes.size == map.size
  claim every lane, line in map { is_read_from(result.terrain.lanes[lane], line) }
  claim mark_at(map, result.start) == 'S' and mark_at(map, result.buttercup) == '*'
  claim every square: Square {
    (result.ground(square) is :turf(_)) == (mark_at(map, square) is some('w' | '*'))
      and result.is_blocked(square) == (mark_at(map, square) is none | some('~' | 'C' | 'R'))
  }

  start = find_mark(map, :start) else panic("a map needs a start")
  buttercup = find_mark(map, :buttercup) else panic("a map needs a buttercup")
  Farm { terrain: Terrain(roofs, map), start, buttercup }
}

pub fn Terrain.new(roofs: [Height], map: [Str]) -> Terrain {
  claim result.roofs == roofs and result.lanes.size == map.size
  claim every lane, line in map { is_read_from(result.lanes[lane], line) }

  rows = rows_of(roofs)
  var lanes = List<List<Ground>>(), tuft_count = 0
  for index, line in map {
    invariant lanes.size == index and every done, lane in lanes { is_read_from(lane, map[done]) }

    // Each lane's tufts are numbered on from where those of the lane before it stopped.
    invariant 0 <= tuft_count <= 32 and is_numbered(lanes, tuft_count)

    if line.size != rows.size { panic("a lane has to cross every roof") }
    lane = read_lane(line, edit tuft_count)
    check_valleys(lane, rows)
    lanes.push(lane)
  }

  Terrain { roofs, rows, lanes, tuft_count }
}

fn rows_of(roofs: [Height]) -> List<Row> {
  claim is_roofline(result) and has_ridges(result, roofs)

  var rows = List<Row>()
  for ridge in roofs {
    if not rows.is_empty() { rows.push(Row {}) }
    for height in 1..ridge { rows.push(Row { height, downhill: -1 }) }
    rows.push(Row { height: ridge })
    for height in reverse 1..ridge { rows.push(Row { height, downhill: 1 }) }
  }

  rows
}

fn read_lane(line: Str, edit tuft_count: Int) -> List<Ground> {
  proved require 0 <= tuft_count <= 32
  claim is_read_from(result, line)
  claim old tuft_count <= tuft_count <= 32 and has_numbers(result, old tuft_count, tuft_count)

  var lane = List<Ground>()
  for symbol in line.bytes {
    mark = Mark.of(symbol) else panic("the map has an unknown mark")
    lane.push(read_ground(mark, edit tuft_count))
  }

  lane
}

fn read_ground(mark: Mark, edit tuft_count: Int) -> Ground {
  match mark {
    :grass | :buttercup => {
      tuft = Tuft.of(tuft_count) else panic("a farm has room for 32 tufts")
      tuft_count += 1
      :turf(tuft)
    }
    :earth | :path | :start => :earth
    :stream => :obstacle(:stream)
    :chimney => :obstacle(:chimney)
    :ram => :obstacle(:ram)
  }
}

fn check_valleys(lane: [Ground], rows: [Row]) {
  proved require lane.size == rows.size and not lane.has(:obstacle(:hay))
  claim crosses(lane, rows)

  for index, ground in lane {
    if ground != :earth and (rows[index].height == 0) != (ground == :obstacle(:stream)) {
      panic("a valley has only a path or a stream, and a stream runs only in a valley")
    }
  }
}

pub fn find_mark(map: [Str], mark: Mark) -> Square? {
  for lane, line in map {
    if line.bytes.find(mark.symbol) is some(row) { return Square { row, lane } }
  }

  none
}

// Every square of the map, lane after lane.
pub fn Terrain.squares(self) -> List<Square> {
  claim every square: Square {
    result.has(square) == (0 <= square.lane < @lanes.size and 0 <= square.row < @rows.size)
  }

  var squares = List<Square>()
  for lane in 0..@lanes.size {
    for row in 0..@rows.size { squares.push(Square { row, lane }) }
  }

  squares
}

// The yard beyond the last roof is level with the valleys.
pub fn Terrain.row(self, row: Int) -> Row { @rows.get(row) else Row {} }

// Everything beyond the map is hay, so the edges need no rules of their own.
pub fn Terrain.ground(self, square: Square) -> Ground {
  lane = @lanes.get(square.lane) else return :obstacle(:hay)
  lane.get(square.row) else :obstacle(:hay)
}

pub fn Terrain.obstacle(self, square: Square) -> Obstacle? {
  if @ground(square) is :obstacle(obstacle) { obstacle } else { none }
}

pub fn Terrain.is_blocked(self, square: Square) -> Bool { @ground(square) is :obstacle(_) }

// A farm answers for its terrain.
pub fn Farm.row(self, row: Int) -> Row { @terrain.row(row) }
pub fn Farm.ground(self, square: Square) -> Ground { @terrain.ground(square) }
pub fn Farm.obstacle(self, square: Square) -> Obstacle? { @terrain.obstacle(square) }
pub fn Farm.is_blocked(self, square: Square) -> Bool { @terrain.is_blocked(square) }

// The square that's a number of rows to the right, in the same lane.
pub fn Square.shifted(self, rows: Int) -> Square { Square { row: @row + rows, lane: @lane } }

// The rows rise from the yard and fall back to it, with no step or false slope on the way.
spec fn is_roofline(rows: [Row]) -> Bool {
  every right in 0..=rows.size { fit_together(row_at(rows, right - 1), row_at(rows, right)) }
}

spec fn row_at(rows: [Row], index: Int) -> Row {
  if 0 <= index < rows.size { rows[index] } else { Row {} }
}

// A slope has the next row down on its downhill side, and the next row up on the other. So a level
// row is a ridge, with a fall on both sides, unless its height is 0.
spec fn fit_together(left: Row, right: Row) -> Bool {
  if right.height == left.height + 1 {
    right.downhill != 1 and left.downhill == if left.height == 0 { 0 } else { -1 }
  } else if left.height == right.height + 1 {
    left.downhill != -1 and right.downhill == if right.height == 0 { 0 } else { 1 }
  } else {
    left == Row {} and right == Row {}
  }
}

spec fn has_ridges(rows: [Row], roofs: [Height]) -> Bool {
  ridges = rows.filter(row => row.height > 0 and row.downhill == 0)
  ridges.map(row => row.height) == roofs.filter(ridge => ridge > 0)
}

// A valley has only a path or a stream. A roof has no stream, and there's no hay on the map.
spec fn crosses(lane: [Ground], rows: [Row]) -> Bool {
  lane.size == rows.size and every index, ground in lane {
    match ground {
      :earth => true
      :obstacle(:stream) => rows[index].height == 0
      :obstacle(:hay) => false
      else => rows[index].height > 0
    }
  }
}

// Each square is what its mark says.
spec fn is_read_from(lane: [Ground], line: Str) -> Bool {
  lane.size == line.size and every row, ground in lane {
    match ground {
      :turf(_) => line[row] is 'w' | '*'
      :earth => line[row] is '.' | '_' | 'S'
      :obstacle(:stream) => line[row] == '~'
      :obstacle(:chimney) => line[row] == 'C'
      :obstacle(:ram) => line[row] == 'R'
      :obstacle(:hay) => false
    }
  }
}

spec fn mark_at(map: [Str], square: Square) -> u8? {
  line = try map.get(square.lane)
  line.bytes.get(square.row)
}

// The lane's tufts have each of the numbers in `first..end` once, and no others.
spec fn has_numbers(lane: [Ground], first: Int, end: Int) -> Bool {
  (every row, ground in lane {
    if ground is :turf(tuft) {
      first <= tuft < end and every other in 0..lane.size { other == row or lane[other] != ground }
    }
  })
    and every tuft: Tuft {
      if first <= tuft < end { lane.has(:turf(tuft)) }
    }
}

// The same, for all of the lanes together and the numbers in `0..count`.
spec fn is_numbered(lanes: [List<Ground>], count: Int) -> Bool {
  (every i, lane in lanes {
    every row, ground in lane {
      if ground is :turf(tuft) {
        tuft < count and every j, other in lanes {
          every k in 0..other.size { other[k] != ground or (j == i and k == row) }
        }
      }
    }
  })
    and every tuft: Tuft {
      if tuft < count {
        any lane in lanes { lane.has(:turf(tuft)) }
      }
    }
}

// Going downhill from a slope, each row is one lower than the last. So after as many rows as its
// height, and no sooner, the ground is level and at the very bottom.
pub proof fn slope_leads_down(farm: Farm, top: Int, fallen: Height) {
  require 0 <= top < farm.terrain.rows.size
  require farm.row(top).downhill != 0 and fallen <= farm.row(top).height

  spec slope = farm.terrain.rows[top]
  spec reached = farm.row(top + slope.downhill * fallen)
  claim slope.height > 0 and reached.height == slope.height - fallen
  claim reached.downhill == if fallen == slope.height { 0 } else { slope.downhill }

  if fallen > 0 { slope_leads_down(farm, top, fallen - 1) }
}

// No row is higher than its distance from a valley.
pub proof fn roofs_rise_gradually(farm: Farm, valley: Int, way: Heading, climbed: Height) {
  require 0 <= valley < farm.terrain.rows.size and farm.row(valley).height == 0

  claim farm.row(valley + way * climbed).height <= climbed

  if climbed > 0 { roofs_rise_gradually(farm, valley, way, climbed - 1) }
}

// Every tuft's number belongs to some square.
pub proof fn tuft_is_somewhere(farm: Farm, tuft: Tuft) {
  require tuft < farm.terrain.tuft_count

  claim any square: Square { farm.ground(square) == :turf(tuft) }

  if farm.terrain.lanes.find_where(lane => lane.has(:turf(tuft))) is some(lane)
      and farm.terrain.lanes[lane].find(:turf(tuft)) is some(row) {
    prove farm.ground(Square { row, lane }) == :turf(tuft)
  }
}
