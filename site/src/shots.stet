// What can be on air.
import ./rules/farm { Obstacle }
import ./rules/farmer { Choice }
import ./rules/moves { Move }

pub type Shot =
  | waiting
  | moving(Move)
  | refusing(Obstacle)
  | advising(Choice)
  | reviewing(Move)
  | overturned(List<Move>)
  | replaying(number: Int, move: Move)
  | result
