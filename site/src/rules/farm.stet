// The shape of a farm, which doesn't change while it's grazed.
//
// Rows run along the eaves, and are counted from the left across every roof and valley, so a whole
// row is at one height. Lanes cross the roofs, and are counted from the back.

// A farm's tufts are numbered, so that the ones that are left fit in the bits of a u32.
pub type Tuft = Int where 0 <= it < 32

// A height is counted in rows above the valleys.
pub type Height = Int where 0 <= it <= 9

// This is -1 for leftward, 1 for rightward and 0 for neither.
pub type Heading = Int where -1 <= it <= 1

pub data Square { row: Int, lane: Int }
pub type Obstacle = chimney | stream | rival | hay
pub type Ground = turf(Tuft) | earth | obstacle(Obstacle)

// Ridges and valleys are level, so they have no way downhill.
pub data Row { height: Height = 0, downhill: Heading = 0 }

pub data Farm {
  // The height of each roof's ridge, from left to right.
  roofs: List<Height>,
  rows: List<Row>,
  lanes: List<List<Ground>>,
  tuft_count: Int,
  start: Square,
  buttercup: Square,
}

// Builds a farm from a map with a line for each lane. The maps are written in the source, so a
// mistake in one is a panic.
//
//     w grass    * the buttercup    . bare earth    S her start, on bare earth
//     _ a path   ~ a stream         C a chimney     R a sleeping rival
pub fn Farm.new(roofs: [Height], map: [Str]) -> Farm {
  rows = rows_of(roofs)
  var lanes = List<List<Ground>>(), tuft_count = 0
  for line in map {
    if line.size != rows.size { panic("a lane has to cross every roof") }
    var lane = List<Ground>()
    for mark in line.bytes { lane.push(read_ground(mark, edit tuft_count)) }
    lanes.push(lane)
  }

  Farm { roofs, rows, lanes, tuft_count, start: find(map, 'S'), buttercup: find(map, '*') }
}

fn rows_of(roofs: [Height]) -> List<Row> {
  var rows = List<Row>()
  for ridge in roofs {
    if not rows.is_empty() { rows.push(Row {}) }
    for height in 1..ridge { rows.push(Row { height, downhill: -1 }) }
    rows.push(Row { height: ridge })
    for height in reverse 1..ridge { rows.push(Row { height, downhill: 1 }) }
  }

  rows
}

fn read_ground(mark: u8, edit tuft_count: Int) -> Ground {
  match mark {
    'w' | '*' => {
      tuft = Tuft.of(tuft_count) else panic("a farm has room for 32 tufts")
      tuft_count += 1
      :turf(tuft)
    }
    '.' | '_' | 'S' => :earth
    '~' => :obstacle(:stream)
    'C' => :obstacle(:chimney)
    'R' => :obstacle(:rival)
    else => panic("the map has an unknown mark")
  }
}

fn find(map: [Str], mark: u8) -> Square {
  for lane, line in map {
    if line.bytes.find(mark) is some(row) { return Square { row, lane } }
  }

  panic("a map needs a start and a buttercup")
}

// The yard beyond the last roof is level with the valleys.
pub fn Farm.row(self, row: Int) -> Row { @rows.get(row) else Row {} }

// Everything beyond the map is hay, so the edges need no rules of their own.
pub fn Farm.ground(self, square: Square) -> Ground {
  lane = @lanes.get(square.lane) else return :obstacle(:hay)
  lane.get(square.row) else :obstacle(:hay)
}

pub fn Farm.obstacle(self, square: Square) -> Obstacle? {
  if @ground(square) is :obstacle(obstacle) { obstacle } else { none }
}

pub fn Farm.is_blocked(self, square: Square) -> Bool { @ground(square) is :obstacle(_) }

// The square that's a number of rows to the right, in the same lane.
pub fn Square.shifted(self, rows: Int) -> Square { Square { row: @row + rows, lane: @lane } }
