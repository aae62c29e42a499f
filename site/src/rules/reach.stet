// Everywhere that she can get to on a farm, from her start.
import ./farm { Farm, Square }
import ./moves { Direction, Position, opening_position, step }
import ./search { Route }

part proofs/reach

// Where a series of moves leaves her. It's none if one is refused, or comes after she has finished.
pub spec fn end_of(farm: Farm, route: [Direction]) -> Position? {
  direction = route.last() else return opening_position(farm)
  before = try end_of(farm, route[..route.size - 1])
  if before.tufts == 0 { none } else { step(farm, before, direction)?.to }
}

pub spec fn can_reach(farm: Farm, position: Position) -> Bool {
  any route: Route { end_of(farm, route.steps) == position }
}

pub spec data Positions { all: List<Position> }

// Whether she can reach more different positions than the limit.
pub spec fn reaches_over(farm: Farm, limit: Int) -> Bool {
  any reached: Positions {
    reached.all.size > limit
      and reached.all.all_distinct(position => position)
      and every position in reached.all { can_reach(farm, position) }
  }
}

// Whether the square is still green after every series of moves.
pub spec fn is_never_eaten(farm: Farm, square: Square) -> Bool {
  every position: Position {
    if can_reach(farm, position) { position.has_grass(farm, square) }
  }
}

// Returns none if she can reach more positions than the limit.
pub fn never_eaten(farm: Farm, limit: u32) -> List<Square>? {
  claim (result is none) == reaches_over(farm, limit)
  claim if result is some(squares) {
    every square: Square { squares.has(square) == is_never_eaten(farm, square) }
  }

  reached = try positions(farm, limit)
  farm.terrain.squares().filter(square => reached.all(position => position.has_grass(farm, square)))
}

// Unlike the search for a route, this goes on after it has found a win.
fn positions(farm: Farm, limit: u32) -> List<Position>? {
  claim (result is none) == reaches_over(farm, limit)
  claim if result is some(reached) {
    every position: Position { reached.has(position) == can_reach(farm, position) }
  }

  var seen = Set<Position>(), queue: List<Position> = [opening_position(farm)], next = 0
  seen.add(queue[0])
  while next < queue.size and queue.size <= limit {
    // Every move from a position before `next` leads to one that's in the queue.
    invariant 0 <= next and is_explored(farm, queue, next) and queue.has(opening_position(farm))
    invariant are_reached(farm, queue) and queue.all_distinct(other => other)
    invariant every other: Position { seen.has(other) == queue.has(other) }

    position = copy queue[next]
    for tried, direction in Direction.all {
      invariant are_reached(farm, queue) and queue.all_distinct(other => other)
      invariant every other: Position { seen.has(other) == queue.has(other) }
      invariant every way: Direction {
        if Int(way) < tried { leads_into(farm, position, way, queue) }
      }

      move = step(farm, position, direction) else continue
      if not position.is_clean() and seen.add(move.to) {
        proof a_move_reaches(farm, position, direction, move)
        queue.push(move.to)
      }
    }

    next += 1
  }

  if queue.size > limit { return none }

  proof none_is_missed(farm, queue)
  proof few_enough(farm, queue, limit)
  queue
}
