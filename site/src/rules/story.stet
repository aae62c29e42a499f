// Chooses what the commentators talk about. Their words are in script.stet.
import ./attempt { Attempt }
import ./farm { Farm, Obstacle }
import ./feats
import ./moves { Direction, Move, Position }
import ./search { can_finish }

pub type Topic = welcome | play(Play) | needs_farmer(Obstacle) | clean | chances_gone(Defeat)
pub type Defeat = stuck(Obstacle) | just_now | earlier | lifted_in_vain

pub type Play =
  | bite
  | ridge_bite
  | opens_run
  | one_left
  | stroll
  | caught
  | skid
  | small_slide
  | big_slide
  | overshoot
  | clears_chimney
  | clears_ram
  | buttercup
  | carried

pub fn topic(attempt: Attempt) -> Topic {
  // They say that her chances are gone when no route of any length finishes, even with the
  // farmer's help, and only then.
  claim (result is :chances_gone(_)) == not attempt.has_chances()

  // Nobody is congratulated while there's grass left, and nobody who finishes is ignored.
  claim (result == :clean) == (attempt.position().tufts == 0)

  // They blame her last move only if she could still finish before it.
  claim if result == :chances_gone(:just_now) {
    attempt.turns.last() is some(turn) and can_finish(attempt.farm, turn.move.from)
  }

  // If they say that she was already lost, she was. If they say what she's stuck in, she's in it.
  claim if result == :chances_gone(:earlier) {
    attempt.turns.last() is some(turn)
      and not turn.move.is_lift()
      and not can_finish(attempt.farm, turn.move.from)
  }

  claim if result is :chances_gone(:stuck(obstacle)) | :needs_farmer(obstacle) {
    attempt.farm.ground(attempt.position().square) == :obstacle(obstacle)
  }

  // They look to the farmer only if he can come, and have a word for him exactly when he has.
  claim if result is :needs_farmer(_) { attempt.can_call_farmer() }
  claim (result is :play(:carried) | :chances_gone(:lifted_in_vain))
    == (attempt.turns.last() is some(turn) and turn.move.is_lift())

  if attempt.is_lost() { return :chances_gone(defeat(attempt)) }
  if attempt.is_won() { return :clean }
  turn = attempt.turns.last() else return :welcome
  if attempt.farm.obstacle(turn.move.to.square) is some(obstacle) { return :needs_farmer(obstacle) }
  :play(describe(attempt.farm, turn.move))
}

fn defeat(attempt: Attempt) -> Defeat {
  if attempt.farm.obstacle(attempt.position().square) is some(obstacle) { return :stuck(obstacle) }
  if attempt.last_move() is some(move) and move.is_lift() { return :lifted_in_vain }
  if attempt.moves_before_mistake() == attempt.turns.size - 1 { :just_now } else { :earlier }
}

// The most remarkable thing about a move.
pub fn describe(farm: Farm, move: Move) -> Play {
  if feats.clears(farm, move, :chimney) { return :clears_chimney }
  if feats.takes_buttercup(farm, move) { return :buttercup }
  if feats.clears(farm, move, :ram) { return :clears_ram }
  if feats.overshoots(farm, move) { return :overshoot }
  match move.travel {
    :slide(_) => if feats.is_big_slide(move) { :big_slide } else { :small_slide }
    :skid => if move.is_mouthful() { :caught } else { :skid }
    :walk => describe_walk(farm, move)
    :lift => :carried
  }
}

fn describe_walk(farm: Farm, move: Move) -> Play {
  if not move.is_mouthful() { return :stroll }
  if move.to.tufts_left() == 1 { return :one_left }
  if has_big_run(farm, move.to) and not has_big_run(farm, move.from) { return :opens_run }
  if farm.row(move.entry.row).downhill == 0 { :ridge_bite } else { :bite }
}

fn has_big_run(farm: Farm, position: Position) -> Bool {
  Direction.all.filter_map(way => moves.step(farm, position, way)).any(feats.is_big_slide)
}
