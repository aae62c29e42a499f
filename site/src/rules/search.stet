// Decides whether a farm can still be grazed clean, by trying every position that she can reach.
import ./farm { Farm }
import ./moves { Direction, Position, step }

// Whether following the route from this position leaves no grass.
pub spec fn wins(farm: Farm, position: Position, route: [Direction]) -> Bool {
  direction = route.first() else return position.tufts == 0
  step(farm, position, direction) is some(move) and wins(farm, move.to, route[1..])
}

// A true verdict is either a route that wins, or none when no route of any length does.
pub spec fn is_true_verdict(farm: Farm, position: Position, verdict: List<Direction>?) -> Bool {
  match verdict {
    some(route) => wins(farm, position, route)
    none => every route: List<Direction> { not wins(farm, position, route) }
  }
}

// How the search first came to a position: from an earlier one, by a step in this direction.
type Arrival { from: Size, direction: Direction }

// Returns a route that grazes the farm clean. The search is breadth first, so none is shorter.
pub fn find_route(farm: Farm, start: Position) -> List<Direction>? {
  claim is_true_verdict(farm, start, result)

  var seen = Set<Position>(), queue: List<Position> = [start]
  seen.add(start)
  var arrivals = List<Arrival>(), next = 0
  while next < queue.size {
    invariant 0 <= next <= queue.size and is_trail(farm, queue, arrivals) and queue[0] == start
    invariant every other: Position { seen.has(other) == queue.has(other) }
    invariant every done in 0..next { stays_within(farm, queue[done], seen) }

    position = copy queue[next]
    if position.is_clean() { return route_to(farm, queue, arrivals, next) }
    for tried, direction in Direction.all {
      invariant next < queue.size and queue[next] == position
      invariant is_trail(farm, queue, arrivals) and queue[0] == start
      invariant every other: Position { seen.has(other) == queue.has(other) }
      invariant every done in 0..next { stays_within(farm, queue[done], seen) }

      // Each direction that has been tried leads to a position that has been seen.
      invariant every way in 0..tried { leads_within(farm, position, Direction.all[way], seen) }

      move = step(farm, position, direction) else continue
      if seen.add(move.to) {
        queue.push(move.to)
        arrivals.push(Arrival { from: next, direction })
      }
    }

    next += 1
  }

  prove every route: List<Direction> { not wins(farm, start, route) } by {
    no_way_out(farm, seen, start, route)
  }

  none
}

// Follows the arrivals back from a clean position to the first one.
fn route_to(farm: Farm, queue: [Position], arrivals: [Arrival], end: Size) -> List<Direction> {
  proved require is_trail(farm, queue, arrivals) and end < queue.size and queue[end].is_clean()
  claim wins(farm, queue[0], result)

  var route = List<Direction>(), at = end
  while at > 0 {
    invariant at < queue.size and wins(farm, queue[at], route)

    arrival = arrivals[at - 1]
    route.insert(0, arrival.direction)
    at = arrival.from
  }

  route
}

// Every position in the queue, apart from the first, has an arrival that really leads to it.
spec fn is_trail(farm: Farm, queue: [Position], arrivals: [Arrival]) -> Bool {
  queue.size == arrivals.size + 1 and every i, arrival in arrivals {
    arrival.from <= i
      and step(farm, queue[arrival.from], arrival.direction) is some(move)
      and move.to == queue[i + 1]
  }
}

spec fn leads_within(farm: Farm, from: Position, way: Direction, seen: Set<Position>) -> Bool {
  if step(farm, from, way) is some(move) { seen.has(move.to) } else { true }
}

spec fn stays_within(farm: Farm, from: Position, seen: Set<Position>) -> Bool {
  from.tufts != 0 and every way: Direction { leads_within(farm, from, way, seen) }
}

// If every position in a set has grass, and no step leaves the set, then no route from it wins.
proof fn no_way_out(farm: Farm, seen: Set<Position>, from: Position, route: [Direction]) {
  require seen.has(from)
  require every other: Position {
    if seen.has(other) { stays_within(farm, other, seen) }
  }

  claim not wins(farm, from, route)

  if route.first() is some(way) and step(farm, from, way) is some(move) {
    prove leads_within(farm, from, way, seen)
    no_way_out(farm, seen, move.to, route[1..])
  }
}
