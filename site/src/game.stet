// The state of play, and what's on air.
//
// A move counts as soon as it's made, and its film follows. So any film can be cut short by the
// next key, and nothing is lost but the view.
import ./picture/footage { Snapshot }
import ./picture/motion
import ./records
import ./rules/attempt { Attempt }
import ./rules/feats
import ./rules/moves { Direction, Move }
import ./rules/standings
import ./rules/venue { Venue }
import ./shelf
import ./shots { Shot }

// A review has the moves that it strikes out, the latest first.
type Film = move(Move) | review(List<Move>) | highlights

pub var venue = Venue.season(records.lifetime.next_fixture())
pub var attempt = @venue.new_attempt()
pub var shot = Shot.waiting

// How far the move that's on air has got, from 0 to 1.
var progress = 0.0

pub live farm = @attempt.farm
pub live is_in_contention = not @attempt.is_won() and not @attempt.is_lost()

// A clean roof is official, and isn't open to review.
pub live can_review = not @attempt.turns.is_empty() and not @attempt.is_won()

// The move that the picture is in the middle of.
pub live filmed: Move? = match @shot {
  :moving(move) | :reviewing(move) | :replaying(_, move) => move
  else => none
}

// The big slide that has just ended, which gets scribbled on.
pub live analyzed: Move? = match (@shot, @attempt.last_move()) {
  (:waiting, some(move)) if feats.is_big_slide(move) => move
  (:replaying(_, move), _) if feats.is_big_slide(move) and @progress == 1.0 => move
  else => none
}

live snapshot: Snapshot? = if @filmed is some(move) {
  footage.snapshot(@farm.terrain, move, @progress)
} else {
  none
}

// This trails the attempt's own position while a move is being shown.
pub live shown_position = @snapshot?.position else @attempt.position()
pub live farmer_pose = @snapshot?.farmer

pub live pose = match (@snapshot, @attempt.last_move()) {
  (some(shown), _) => shown.ewe
  (none, some(move)) => motion.pose_after(@farm.terrain, move)
  (none, none) => motion.resting(@farm.terrain, @farm.start, 1)
}

pub fn start(next: Venue) {
  @venue = next
  @attempt = next.new_attempt()
  cut_to(:waiting)
}

// Her attempt goes on, so `next` has to have the same squares and shape.
pub fn carry_on_at(next: Venue) { @venue = next }

// An attempt that she's making in the season isn't thrown away.
pub fn return_to_season() {
  if @venue is not :season(_) { start(:season(records.lifetime.next_fixture())) }
}

pub fn go(direction: Direction) {
  if @attempt.play(direction) is some(move) {
    records.note_move(@farm, move)
    if move.to.is_clean() { note_win(@attempt.turns.size) }
    show(:move(move))
  } else if @filmed is none and @is_in_contention and not @attempt.is_stuck() {
    ahead = moves.neighbor(@attempt.position().square, direction)
    if @farm.obstacle(ahead) is some(obstacle) { cut_to(:refusing(obstacle)) }
  }
}

pub fn call_farmer() {
  lift = @attempt.call_farmer() else return
  records.note_move(@farm, lift)
  show(:move(lift))
}

// Each kind of venue has its own place for her best score.
fn note_win(count: Size) {
  match @venue {
    :season(round) => records.note_finish(round, count)
    :kept(_, id) => shelf.note_finish(id, @attempt.plan, count)
    :unkept(guest, best) => @venue = :unkept(guest, standings.better_score(count, best))
  }
}

pub fn ask_for_hint() {
  route = @attempt.route() else return
  if route.first() is some(choice) { cut_to(:advising(choice)) }
}

pub fn review_last_move() { review_back_to(@attempt.turns.size - 1) }

pub fn review_mistake() {
  if @attempt.moves_before_mistake() is some(count) { review_back_to(count) }
}

fn review_back_to(move_count: Int) {
  if not @can_review { return }
  var struck = List<Move>()
  while @attempt.turns.size > move_count and @attempt.take_back() is some(move) {
    struck.push(move)
  }

  records.note_review()
  show(:review(struck))
}

pub fn watch_highlights() { show(:highlights) }

pub fn open_result() { cut_to(:result) }

pub fn close_result() { cut_to(:waiting) }

fn cut_to(still: Shot) {
  show.stop()
  @shot = still
}

// Every film goes through this one action, so a new one always stops the last.
action show(film: Film) {
  restart if running

  match film {
    :move(move) => {
      @shot = :moving(move)
      await roll(move, 1.0)
      @shot = :waiting
      if @attempt.is_won() {
        await sleep(3s)
        await replay(@attempt)
      }
    }
    :review(struck) => await run_backward(struck)
    :highlights => await replay(@attempt)
  }
}

fn replay(played: Attempt) {
  // The highlights are her own moves, each once and in order, and they end only after the last.
  claim before replay_move(number, move) {
    number == replay_move.calls.size + 1 and played.turns.get(number - 1)?.move == move
  }

  claim if succeeds { replay_move.calls.size == played.turns.size }

  for index, move in played.moves() { await replay_move(index + 1, move) }
  @shot = :result
}

// A big slide or a crash is shown in slow motion, and then held.
fn replay_move(number: Int, move: Move) {
  @shot = :replaying(number, move)
  is_showpiece = feats.is_showpiece(@farm, move)
  await roll(move, if is_showpiece { 0.5 } else { 1.2 })
  if is_showpiece { await sleep(1500ms) }
}

// A single move is run back at a solemn pace, and a long series faster. So is a lift, which is
// long.
fn run_backward(struck: List<Move>) {
  @shot = :reviewing(struck[0])
  @progress = 1.0
  await sleep(450ms)
  for move in struck {
    @shot = :reviewing(move)
    await roll(move, (-0.2 - 0.35 * F64(struck.size)) * if move.is_lift() { 2.0 } else { 1.0 })
  }

  @shot = :overturned(struck)
}

// A negative speed runs the move backward, from its end.
fn roll(move: Move, speed: F64) {
  end = if speed > 0.0 { 1.0 } else { 0.0 }
  @progress = 1.0 - end
  var last_frame = await Window.next_frame()
  while @progress != end {
    now = await Window.next_frame()
    @progress = (@progress + (now - last_frame) * speed / footage.duration_ms(move)).clamp(0.0, 1.0)
    last_frame = now
  }
}
