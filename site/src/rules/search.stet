// Decides whether a farm can still be grazed clean, by trying every position that she can reach.
import ./farm { Farm }
import ./moves { Direction, Move, Position, step }

part proofs/search

// Whether following the route from this position leaves no grass.
pub spec fn wins(farm: Farm, position: Position, route: [Direction]) -> Bool {
  direction = route.first() else return position.tufts == 0
  step(farm, position, direction) is some(move) and wins(farm, move.to, route[1..])
}

// A series of moves. Unlike a list in the code, it can be of any length at all.
pub spec data Route { steps: List<Direction> }

pub spec fn can_finish(farm: Farm, position: Position) -> Bool {
  any route: Route { wins(farm, position, route.steps) }
}

// Whether the route wins, and none with fewer moves does.
pub spec fn is_shortest_win(farm: Farm, position: Position, route: [Direction]) -> Bool {
  wins(farm, position, route) and every other: Route {
    if wins(farm, position, other.steps) { route.size <= other.steps.size }
  }
}

// A true verdict is either a shortest route that wins, or none when no route of any length does.
pub spec fn is_true_verdict(farm: Farm, position: Position, verdict: List<Direction>?) -> Bool {
  match verdict {
    some(route) => can_finish(farm, position) and is_shortest_win(farm, position, route)
    none => not can_finish(farm, position)
  }
}

proof fn a_win_is_a_chance(farm: Farm, position: Position, route: Route) {
  require wins(farm, position, route.steps)

  claim can_finish(farm, position)
}

// No move brings back chances that have gone.
pub proof fn lost_for_good(farm: Farm, move: Move) {
  require step(farm, move.from, move.direction) == move

  claim can_finish(farm, move.from) or not can_finish(farm, move.to)

  prove every route: Route {
    if wins(farm, move.to, route.steps) { can_finish(farm, move.from) }
  } by {
    a_win_is_a_chance(farm, move.from, Route { steps: [move.direction] + route.steps })
  }
}

// How the search first came to a position: from an earlier one, by a step in this direction.
type Arrival { from: Size, direction: Direction }

// Returns a route that grazes the farm clean. The search is breadth first, so none is shorter.
pub fn find_route(farm: Farm, start: Position) -> List<Direction>? {
  claim is_true_verdict(farm, start, result)

  var seen = Set<Position>(), queue: List<Position> = [start]
  seen.add(start)
  var arrivals = List<Arrival>(), next = 0
  spec var depths = SpecMap<Position, Int>().with_entry(start, 0)
  while next < queue.size {
    invariant 0 <= next <= queue.size and is_trail(farm, queue, arrivals) and queue[0] == start
    invariant are_depths(queue, arrivals, depths) and is_in_order(queue, depths, next)
    invariant every done in 0..next { stays_within(farm, queue[done], depths) }

    position = copy queue[next]
    if position.is_clean() {
      prove every route: Route {
        if wins(farm, start, route.steps) { depth(depths, position) <= route.steps.size }
      } by {
        no_shortcut(farm, depths, depth(depths, position), start, route.steps)
      }

      found = route_to(farm, queue, arrivals, proof_only(depths), next)
      proof a_win_is_a_chance(farm, start, Route { steps: found })
      return found
    }

    for tried, direction in Direction.all {
      invariant next < queue.size and queue[next] == position
      invariant is_trail(farm, queue, arrivals) and queue[0] == start
      invariant every other: Position { seen.has(other) == queue.has(other) }
      invariant are_depths(queue, arrivals, depths) and is_in_order(queue, depths, next)
      invariant every done in 0..next { stays_within(farm, queue[done], depths) }

      // Each direction that has been tried leads to a position that has been seen.
      invariant every way: Direction {
        if Int(way) < tried { leads_within(farm, position, way, depths) }
      }

      move = step(farm, position, direction) else continue
      if seen.add(move.to) {
        arrival = Arrival { from: next, direction }
        proof queuing_keeps_order(queue, arrivals, depths, arrival, move.to)
        proof queuing_keeps_steps(farm, depths, move.to, depth(depths, position) + 1)
        queue.push(move.to)
        arrivals.push(arrival)
        spec depths = depths.with_entry(move.to, depth(depths, position) + 1)
      }
    }

    next += 1
  }

  // With nothing left to try, a winning route would have to be longer than itself.
  prove every route: Route { not wins(farm, start, route.steps) } by {
    no_shortcut(farm, depths, route.steps.size + 1, start, route.steps)
  }

  none
}

// Follows the arrivals back from a clean position to the first one.
fn route_to(
  farm: Farm,
  queue: [Position],
  arrivals: [Arrival],
  depths: ProofOnly<Depths>,
  end: Size,
) -> List<Direction> {
  proved require is_trail(farm, queue, arrivals) and end < queue.size and queue[end].is_clean()
  proved require are_depths(queue, arrivals, depths)
  claim wins(farm, queue[0], result) and result.size == depth(depths, queue[end])

  var route = List<Direction>(), at = end
  while at > 0 {
    invariant at < queue.size and wins(farm, queue[at], route)
    invariant depth(depths, queue[at]) + route.size == depth(depths, queue[end])

    arrival = arrivals[at - 1]
    route.insert(0, arrival.direction)
    at = arrival.from
  }

  route
}
