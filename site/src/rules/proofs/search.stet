// Why the search's answer is a shortest route, or none only when there's no route at all.
part of search

// The number of moves by which the search came to each position that it has seen.
type Depths = SpecMap<Position, Int>

// Every position in the queue, apart from the first, has an arrival that really leads to it.
spec fn is_trail(farm: Farm, queue: [Position], arrivals: [Arrival]) -> Bool {
  queue.size == arrivals.size + 1 and every i, arrival in arrivals {
    arrival.from <= i
      and step(farm, queue[arrival.from], arrival.direction) is some(move)
      and move.to == queue[i + 1]
  }
}

spec fn depth(depths: Depths, position: Position) -> Int { depths.get(position) else 0 }

// Just the positions in the queue have depths, and each is one deeper than the one it came from.
spec fn are_depths(queue: [Position], arrivals: [Arrival], depths: Depths) -> Bool {
  queue.size == arrivals.size + 1
    and (every i, position in queue { 0 <= depth(depths, position) <= i })
    and (every other: Position { depths.has(other) == queue.has(other) })
    and every i, arrival in arrivals {
      arrival.from <= i and depth(depths, queue[i + 1]) == depth(depths, queue[arrival.from]) + 1
    }
}

// The queue is in order of depth, and goes at most one deeper than the position at `next`.
spec fn is_in_order(queue: [Position], depths: Depths, next: Size) -> Bool {
  every i, position in queue {
    (every earlier in 0..i { depth(depths, queue[earlier]) <= depth(depths, position) })
      and (i < next or depth(depths, position) <= depth(depths, queue[next]) + 1)
  }
}

// The step is refused, or leads to a position that has been seen and is at most one deeper.
spec fn leads_within(farm: Farm, from: Position, way: Direction, depths: Depths) -> Bool {
  move = step(farm, from, way) else return true
  depths.has(move.to) and depth(depths, move.to) <= depth(depths, from) + 1
}

spec fn stays_within(farm: Farm, from: Position, depths: Depths) -> Bool {
  from.tufts != 0 and every way: Direction { leads_within(farm, from, way, depths) }
}

// If every position that's shallower than the limit has grass, and has had all its steps tried,
// then a route has to get as deep as the limit to win.
proof fn no_shortcut(farm: Farm, depths: Depths, limit: Int, from: Position, route: [Direction]) {
  require depths.has(from)
  require every other: Position {
    if depths.has(other) and depth(depths, other) < limit { stays_within(farm, other, depths) }
  }

  claim if wins(farm, from, route) { limit <= depth(depths, from) + route.size }

  if depth(depths, from) < limit
      and route.first() is some(way)
      and step(farm, from, way) is some(move) {
    no_shortcut(farm, depths, limit, move.to, route[1..])
  }
}

proof fn queuing_keeps_order(
  queue: [Position],
  arrivals: [Arrival],
  depths: Depths,
  arrival: Arrival,
  found: Position,
) {
  require arrival.from < queue.size and not queue.has(found)
  require are_depths(queue, arrivals, depths) and is_in_order(queue, depths, arrival.from)

  spec deeper = depths.with_entry(found, depth(depths, queue[arrival.from]) + 1)
  claim are_depths(queue + [found], arrivals + [arrival], deeper)
  claim is_in_order(queue + [found], deeper, arrival.from)
}

proof fn queuing_keeps_steps(farm: Farm, depths: Depths, found: Position, its_depth: Int) {
  require not depths.has(found)

  claim every from: Position {
    every way: Direction {
      if depths.has(from) and leads_within(farm, from, way, depths) {
        leads_within(farm, from, way, depths.with_entry(found, its_depth))
      }
    }
  }
}
