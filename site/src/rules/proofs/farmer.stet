// Why the farmer opens no way to finish that's shorter than the search's, or that it misses.
part of farmer

// He's no shortcut. If finishing on foot takes at least so many moves, it does with his help too.
pub proof fn no_shortcut(farm: Farm, now: Situation, least: Int, choices: [Choice]) {
  require every route: Route {
    if wins(farm, footing(farm, now), route.steps) { least <= route.steps.size }
  }

  claim if finishes(farm, now, choices) {
    least + (if is_waiting(farm, now) { 1 } else { 0 }) <= choices.size
  }

  if choices.first() == :call_farmer and is_waiting(farm, now) {
    next = Situation { position: now.before, before: now.position, is_farmer_free: false }
    no_shortcut(farm, next, least, choices[1..])
  } else if choices.first() is some(:step(way)) and step(farm, now.position, way) is some(move) {
    next = Situation { ..now, position: move.to, before: now.position }
    if is_waiting(farm, next) {
      no_shortcut(farm, next, least, choices[1..])
    } else {
      prove every route: Route {
        if wins(farm, move.to, route.steps) { least - 1 <= route.steps.size }
      } by {
        at_least(farm, now.position, least, Route { steps: [way] + route.steps })
      }

      no_shortcut(farm, next, least - 1, choices[1..])
    }
  }
}

proof fn at_least(farm: Farm, from: Position, least: Int, route: Route) {
  require every other: Route {
    if wins(farm, from, other.steps) { least <= other.steps.size }
  }

  claim if wins(farm, from, route.steps) { least <= route.steps.size }
}

// A way to win on foot is still one when there's a farmer.
proof fn steps_still_win(farm: Farm, now: Situation, steps: [Direction], choices: [Choice]) {
  require wins(farm, now.position, steps)
  require choices.size == steps.size and every i, way in steps { choices[i] == :step(way) }

  claim finishes(farm, now, choices)

  if steps.first() is some(way) and step(farm, now.position, way) is some(move) {
    next = Situation { ..now, position: move.to, before: now.position }
    steps_still_win(farm, next, steps[1..], choices[1..])
  }
}

proof fn a_finish_is_a_chance(farm: Farm, now: Situation, course: Course) {
  require finishes(farm, now, course.choices)

  claim has_chances(farm, now)
}
