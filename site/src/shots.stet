// What can be on air.
import ./rules/farm { Obstacle }
import ./rules/moves { Direction, Move }

pub type Shot =
  | waiting
  | moving(Move)
  | refusing(Obstacle)
  | advising(Direction)
  | reviewing(Move)
  | overturned(List<Move>)
  | replaying(number: Int, move: Move)
  | result
