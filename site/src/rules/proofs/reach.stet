// Why the search finds every position that she can reach, and no other.
part of reach

// She has finished, or the step is refused, or it leads to a position in the list.
spec fn leads_into(farm: Farm, from: Position, way: Direction, list: [Position]) -> Bool {
  move = step(farm, from, way) else return true
  from.tufts == 0 or list.has(move.to)
}

spec fn is_explored(farm: Farm, list: [Position], count: Int) -> Bool {
  count <= list.size and every done in 0..count {
    every way: Direction { leads_into(farm, list[done], way, list) }
  }
}

spec fn are_reached(farm: Farm, list: [Position]) -> Bool {
  every position in list { can_reach(farm, position) }
}

proof fn a_route_reaches(farm: Farm, route: Route, position: Position) {
  require end_of(farm, route.steps) == position

  claim can_reach(farm, position)
}

proof fn a_move_reaches(farm: Farm, from: Position, way: Direction, move: moves.Move) {
  require can_reach(farm, from) and from.tufts != 0 and step(farm, from, way) == move

  claim can_reach(farm, move.to)

  prove every route: Route {
    if end_of(farm, route.steps) == from { can_reach(farm, move.to) }
  } by {
    prove (route.steps + [way])[..route.steps.size] == route.steps
    a_route_reaches(farm, Route { steps: route.steps + [way] }, move.to)
  }
}

proof fn no_route_leaves(farm: Farm, list: [Position], route: [Direction]) {
  require list.has(opening_position(farm)) and is_explored(farm, list, list.size)

  claim if end_of(farm, route) is some(end) { list.has(end) }

  if not route.is_empty() { no_route_leaves(farm, list, route[..route.size - 1]) }
}

proof fn none_is_missed(farm: Farm, list: [Position]) {
  require list.has(opening_position(farm)) and is_explored(farm, list, list.size)

  claim every position: Position { list.has(position) or not can_reach(farm, position) }

  prove every route: Route {
    if end_of(farm, route.steps) is some(end) { list.has(end) }
  } by {
    no_route_leaves(farm, list, route.steps)
  }
}

proof fn few_enough(farm: Farm, list: [Position], limit: Int) {
  require list.size <= limit
  require every position: Position { list.has(position) or not can_reach(farm, position) }

  claim not reaches_over(farm, limit)

  prove every reached: Positions {
    if reached.all.all_distinct(position => position) and are_reached(farm, reached.all) {
      reached.all.size <= limit
    }
  } by {
    pigeonhole(reached.all, position => position, list)
  }
}
