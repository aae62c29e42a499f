// What it takes to finish when the farmer may still be called. The search knows nothing of him, and
// needn't, since he only ever puts her back where she has already been.
import ./farm { Farm }
import ./moves { Direction, Position, step }
import ./search { Route, wins }

part proofs/farmer

pub type Choice = step(Direction) | call_farmer

pub fn on_foot(steps: [Direction]) -> List<Choice> { steps.map(direction => :step(direction)) }

// `before` is where she stood before her last move.
pub spec data Situation { position: Position, before: Position, is_farmer_free: Bool }

// A series of steps and calls, of any length at all.
pub spec data Course { choices: List<Choice> }

// Whether making these choices leaves no grass.
pub spec fn finishes(farm: Farm, now: Situation, choices: [Choice]) -> Bool {
  choice = choices.first() else return now.position.tufts == 0
  match choice {
    :step(direction) => step(farm, now.position, direction) is some(move)
      and finishes(farm, Situation { ..now, position: move.to, before: now.position }, choices[1..])
    :call_farmer => now.is_farmer_free
      and farm.is_blocked(now.position.square)
      and finishes(
        farm,
        Situation { position: now.before, before: now.position, is_farmer_free: false },
        choices[1..],
      )
  }
}

pub spec fn has_chances(farm: Farm, now: Situation) -> Bool {
  any course: Course { finishes(farm, now, course.choices) }
}

pub spec fn is_shortest_finish(farm: Farm, now: Situation, choices: [Choice]) -> Bool {
  finishes(farm, now, choices) and every other: Course {
    if finishes(farm, now, other.choices) { choices.size <= other.choices.size }
  }
}

// She's stuck with grass left to eat, and he can come.
pub spec fn is_waiting(farm: Farm, now: Situation) -> Bool {
  now.is_farmer_free and farm.is_blocked(now.position.square) and now.position.tufts != 0
}

// Where her next step will be taken from.
pub spec fn footing(farm: Farm, now: Situation) -> Position {
  if is_waiting(farm, now) { now.before } else { now.position }
}

// The search's verdict on her footing is the whole truth, once any call is put in front of it.
pub proof fn verdict_stands(farm: Farm, now: Situation, verdict: List<Direction>?) {
  require search.is_true_verdict(farm, footing(farm, now), verdict)

  claim has_chances(farm, now) == (verdict is not none)
  claim if verdict is some(steps) {
    if is_waiting(farm, now) {
      is_shortest_finish(farm, now, [Choice.call_farmer] + on_foot(steps))
    } else {
      is_shortest_finish(farm, now, on_foot(steps))
    }
  }

  if verdict is some(steps) {
    prove every other: Course {
      if finishes(farm, now, other.choices) {
        steps.size + (if is_waiting(farm, now) { 1 } else { 0 }) <= other.choices.size
      }
    } by {
      no_shortcut(farm, now, steps.size, other.choices)
    }

    if is_waiting(farm, now) {
      next = Situation { position: now.before, before: now.position, is_farmer_free: false }
      steps_still_win(farm, next, steps, on_foot(steps))
      a_finish_is_a_chance(farm, now, Course { choices: [Choice.call_farmer] + on_foot(steps) })
    } else {
      steps_still_win(farm, now, steps, on_foot(steps))
      a_finish_is_a_chance(farm, now, Course { choices: on_foot(steps) })
    }
  } else {
    prove every other: Course { not finishes(farm, now, other.choices) } by {
      no_shortcut(farm, now, other.choices.size + 1, other.choices)
    }
  }
}
