// The state of play, and what's on air.
//
// A move counts as soon as it's made, and its film follows. So any film can be cut short by the
// next key, and nothing is lost but the view.
import ./picture/motion
import ./rules/farm { Obstacle }
import ./rules/feats
import ./rules/moves { Direction, Move }
import ./rules/season { Round }

pub type Shot = waiting | moving(Move) | refusing(Obstacle)

pub var round = Round.brook
pub var attempt = @round.new_attempt()
pub var shot = Shot.waiting

// How far the move that's on air has got, from 0 to 1.
var progress = 0.0

pub live farm = @round.new_attempt().farm
pub live is_in_contention = not @attempt.is_won() and not @attempt.is_lost()

// The move that the picture is in the middle of.
pub live filmed: Move? = match @shot {
  :moving(move) => move
  :waiting | :refusing(_) => none
}

// The big slide that has just ended, which gets scribbled on.
pub live analyzed: Move? = match (@shot, @attempt.turns.last()) {
  (:waiting, some(turn)) if feats.is_big_slide(turn.move) => turn.move
  else => none
}

// This trails the attempt's own position, so that a tuft stays until she gets to it.
pub live shown_position = match @filmed {
  some(move) => if motion.has_arrived(move, @progress) { move.to } else { move.from }
  none => @attempt.position()
}

pub live pose = match (@filmed, @attempt.turns.last()) {
  (some(move), _) => motion.pose_at(@farm, move, @progress)
  (none, some(turn)) => motion.pose_after(@farm, turn.move)
  (none, none) => motion.resting(@farm, @farm.start, 1)
}

pub fn start(next_round: Round) {
  show_move.stop()
  @round = next_round
  @attempt = next_round.new_attempt()
  @shot = :waiting
}

pub fn go(direction: Direction) {
  if @attempt.play(direction) is some(move) {
    show_move(move)
  } else if @filmed is none and @is_in_contention {
    ahead = moves.neighbor(@attempt.position().square, direction)
    if @farm.obstacle(ahead) is some(obstacle) { @shot = :refusing(obstacle) }
  }
}

action show_move(move: Move) {
  restart if running

  @shot = :moving(move)
  await roll_film(move, 1.0)
  @shot = :waiting
}

fn roll_film(move: Move, speed: F64) {
  @progress = 0.0
  var last_frame = await Window.next_frame()
  while @progress < 1.0 {
    now = await Window.next_frame()
    @progress = min(@progress + (now - last_frame) * speed / motion.duration_ms(move), 1.0)
    last_frame = now
  }
}
