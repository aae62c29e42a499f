// What it takes to finish when the farmer may still be called. The search knows nothing of him, and
// needn't, since he only ever puts her back where she has already been.
import ./farm { Farm }
import ./moves { Direction, Position, step }

pub type Choice = step(Direction) | call_farmer

pub fn on_foot(steps: [Direction]) -> List<Choice> { steps.map(direction => :step(direction)) }

// `before` is where she stood before her last move.
pub spec data Situation { position: Position, before: Position, is_farmer_free: Bool }

// A series of steps and calls, of any length at all.
pub spec data Course { choices: List<Choice> }

// Whether making these choices leaves no grass.
pub spec fn finishes(farm: Farm, now: Situation, choices: [Choice]) -> Bool {
  choice = choices.first() else return now.position.tufts == 0
  match choice {
    :step(direction) => step(farm, now.position, direction) is some(move)
      and finishes(farm, Situation { ..now, position: move.to, before: now.position }, choices[1..])
    :call_farmer => now.is_farmer_free
      and farm.is_blocked(now.position.square)
      and finishes(
        farm,
        Situation { position: now.before, before: now.position, is_farmer_free: false },
        choices[1..],
      )
  }
}

pub spec fn has_chances(farm: Farm, now: Situation) -> Bool {
  any course: Course { finishes(farm, now, course.choices) }
}

pub spec fn is_shortest_finish(farm: Farm, now: Situation, choices: [Choice]) -> Bool {
  finishes(farm, now, choices) and every other: Course {
    if finishes(farm, now, other.choices) { choices.size <= other.choices.size }
  }
}
