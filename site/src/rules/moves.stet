// How the ewe moves, eats and slides.
import ./farm { Farm, Row, Square, roofs_rise_gradually, slope_leads_down, tuft_is_somewhere }

pub table Direction | rows: Int | lanes: Int {
  left              | -1        | 0
  right             | 1         | 0
  up                | 0         | -1
  down              | 0         | 1
}

// Where she is, and a bit for each tuft that's still there.
pub data Position { square: Square, tufts: u32 }

// A slide goes through the valley. A skid is stopped on the way down, and so carries her nowhere.
// In a lift, the farmer does the walking.
pub type Travel = walk | skid | slide(drop: Int) | lift

// `entry` is the square that she steps onto, before any sliding, or that she's put down on.
pub data Move { from: Position, direction: Direction, entry: Square, travel: Travel, to: Position }

pub fn opening_position(farm: Farm) -> Position {
  claim result.square == farm.start and result.fits(farm)
  claim every square: Square {
    result.has_grass(farm, square) == (farm.ground(square) is :turf(_))
  }

  Position { square: farm.start, tufts: u32((1 << farm.terrain.tuft_count) - 1) }
}

pub fn Position.is_clean(self) -> Bool { @tufts == 0 }

pub fn Position.tufts_left(self) -> Int { @tufts.count_ones() }

pub fn Position.has_grass(self, farm: Farm, square: Square) -> Bool {
  farm.ground(square) is :turf(tuft) and (@tufts >> tuft) & 1 == 1
}

pub fn Position.is_bare(self, farm: Farm, square: Square) -> Bool {
  not farm.is_blocked(square) and not @has_grass(farm, square)
}

pub fn Move.is_mouthful(self) -> Bool { @to.tufts != @from.tufts }

pub fn Move.is_lift(self) -> Bool { @travel == :lift }

// Returns none if an obstacle is in her way, or if she has landed on one and is stuck there.
pub fn step(farm: Farm, from: Position, direction: Direction) -> Move? {
  claim never panics
  claim (result is none)
    == (farm.is_blocked(from.square) or farm.is_blocked(neighbor(from.square, direction)))
  claim if result is some(move) {
    move.from == from
      and move.direction == direction
      and move.entry == neighbor(from.square, direction)
      and starts_by_the_rules(farm, move)
      and stops_by_the_rules(farm, move)
      and eats_only_where_it_stops(farm, move)
  }

  if farm.is_blocked(from.square) { return none }
  entry = neighbor(from.square, direction)
  if farm.is_blocked(entry) { return none }
  (travel, stop) = travel_from(farm, from, entry)
  Move { from, direction, entry, travel, to: graze(farm, from, stop) }
}

// The farmer carries her back, to the left or the right, to where she stood before the crash.
pub fn lift_after(crash: Move) -> Move {
  Move {
    from: crash.to,
    direction: if crash.from.square.row < crash.to.square.row { :left } else { :right },
    entry: crash.from.square,
    travel: :lift,
    to: crash.from,
  }
}

pub fn neighbor(square: Square, direction: Direction) -> Square {
  claim (result.row - square.row).abs() + (result.lane - square.lane).abs() == 1

  Square { row: square.row + direction.rows, lane: square.lane + direction.lanes }
}

fn travel_from(farm: Farm, position: Position, entry: Square) -> (Travel, Square) {
  slope = farm.row(entry.row)
  if slope.downhill == 0 or position.has_grass(farm, entry) { return (:walk, entry) }

  for fallen in 1..slope.height {
    square = along_run(farm, entry, fallen)
    if farm.is_blocked(square) { return (:skid, along_run(farm, entry, fallen - 1)) }
    if position.has_grass(farm, square) { return (:skid, square) }
  }

  // The two outer slopes end in hay, where the others have a valley.
  if farm.obstacle(along_run(farm, entry, slope.height)) == :hay {
    return (:skid, along_run(farm, entry, slope.height - 1))
  }

  (:slide(slope.height), along_run(farm, entry, 2 * slope.height))
}

// The square that she reaches by going on for a number of rows, in the way that `entry` slopes.
pub fn along_run(farm: Farm, entry: Square, rows: Int) -> Square {
  claim result.lane == entry.lane and result.row == entry.row + farm.row(entry.row).downhill * rows

  entry.shifted(farm.row(entry.row).downhill * rows)
}

fn graze(farm: Farm, position: Position, square: Square) -> Position {
  :turf(tuft) = farm.ground(square) else return Position { ..position, square }
  Position { square, tufts: position.tufts & ~(u32(1) << tuft) }
}

// No bit is set but those of this farm's tufts.
pub spec fn Position.fits(self, farm: Farm) -> Bool {
  every tuft in 0..32 {
    if (@tufts >> tuft) & 1 == 1 { tuft < farm.terrain.tuft_count }
  }
}

// She loses her footing on a bare slope, and nowhere else.
pub spec fn starts_by_the_rules(farm: Farm, move: Move) -> Bool {
  is_bare_slope = farm.row(move.entry.row).downhill != 0 and move.from.is_bare(farm, move.entry)
  is_bare_slope == (move.travel != :walk)
}

// If the run is bare all the way down to a valley, she stops as many rows beyond the valley as she
// fell, whatever is there. Otherwise she doesn't get as far as the valley.
pub spec fn stops_by_the_rules(farm: Farm, move: Move) -> Bool {
  slope = farm.row(move.entry.row)
  valley = move.entry.row + slope.downhill * slope.height
  carry = (move.to.square.row - valley) * slope.downhill
  move.to.square.lane == move.entry.lane and match move.travel {
    :walk => move.to.square == move.entry
    :skid => not has_open_run(farm, move) and carry < 0 and skids_by_the_rules(farm, move)
    :slide(drop) => has_open_run(farm, move) and drop == slope.height and carry == drop
    :lift => false
  }
}

// A skid goes downhill over bare earth, to the first grass or to just above the first obstacle.
spec fn skids_by_the_rules(farm: Farm, move: Move) -> Bool {
  downhill = farm.row(move.entry.row).downhill
  fallen = (move.to.square.row - move.entry.row) * downhill
  0 <= fallen < farm.row(move.entry.row).height
    and (every passed in 0..fallen { move.from.is_bare(farm, along_run(farm, move.entry, passed)) })
    and not farm.is_blocked(move.to.square)
    and (move.from.has_grass(farm, move.to.square)
      or farm.is_blocked(move.to.square.shifted(downhill)))
}

spec fn has_open_run(farm: Farm, move: Move) -> Bool {
  height = farm.row(move.entry.row).height
  farm.obstacle(along_run(farm, move.entry, height)) != :hay
    and every fallen in 1..height { move.from.is_bare(farm, along_run(farm, move.entry, fallen)) }
}

// She eats the tuft that she stops on. No other tuft goes, and none grows back.
pub spec fn eats_only_where_it_stops(farm: Farm, move: Move) -> Bool {
  every tuft in 0..32 {
    was_there = (move.from.tufts >> tuft) & 1 == 1
    is_there = (move.to.tufts >> tuft) & 1 == 1
    is_there == (was_there and farm.ground(move.to.square) != :turf(tuft))
  }
}

// This holds for any two slides, on any two farms.
pub proof fn same_drop_same_distance(
  a: (Farm, Position, Direction),
  b: (Farm, Position, Direction),
) {
  claim if step(a.0, a.1, a.2) returns some(first) and step(b.0, b.1, b.2) returns some(second) {
    if first.travel is :slide(_) and first.travel == second.travel {
      (first.to.square.row - first.entry.row).abs()
        == (second.to.square.row - second.entry.row).abs()
    }
  }
}

// The middle of a slide is a real valley: on the map, at the very bottom, with a path or a stream.
// And however she slips, she never ends higher than she began.
pub proof fn falls_are_real(farm: Farm, from: Position, direction: Direction, move: Move) {
  require step(farm, from, direction) == move

  claim if move.travel is :slide(drop) {
    middle = Square { ..move.entry, row: (move.entry.row + move.to.square.row) / 2 }
    drop > 0
      and farm.terrain.rows.get(middle.row) == Row { height: 0, downhill: 0 }
      and farm.ground(middle) is :earth | :obstacle(:stream)
  }

  claim farm.row(move.to.square.row).height <= farm.row(move.entry.row).height

  (top, slope) = (move.entry.row, farm.row(move.entry.row))
  if move.travel == :skid {
    slope_leads_down(farm, top, (move.to.square.row - top) * slope.downhill)
  }

  if move.travel is :slide(_) {
    slope_leads_down(farm, top, slope.height)
    roofs_rise_gradually(farm, top + slope.downhill * slope.height, slope.downhill, slope.height)
  }
}

// A move bares the square that it stops on, and leaves every other square as it was.
pub proof fn only_her_square_is_grazed(
  farm: Farm,
  from: Position,
  direction: Direction,
  move: Move,
) {
  require step(farm, from, direction) == move

  claim every square: Square {
    move.to.has_grass(farm, square) == (from.has_grass(farm, square) and square != move.to.square)
  }
}

// Having no bits left is the same as having no green square left.
pub proof fn clean_means_no_grass(farm: Farm, position: Position) {
  require position.fits(farm)

  claim position.is_clean() == every square: Square { not position.has_grass(farm, square) }

  if position.tufts != 0 { tuft_is_somewhere(farm, position.tufts.trailing_zeros()) }
}
