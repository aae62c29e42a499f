// One try at a farm: the moves so far, and whether she can still finish.
import ./farm { Farm, Square }
import ./farmer { Choice, Situation, is_shortest_finish, on_foot }
import ./moves { Direction, Move, Position, lift_after, opening_position, step }
import ./plan { Plan }
import ./search { can_finish, is_shortest_win, is_true_verdict }
import ./solver { find_route }

// `route` is a way to finish on foot after this move, or none if there isn't one.
pub data Turn { move: Move, route: List<Direction>? }

pub type Attempt {
  pub readonly plan: Plan,
  pub readonly farm: Farm,
  pub readonly opening: Position,
  pub readonly best_route: List<Direction>,
  pub readonly turns: List<Turn> = [],
}
  claim @plan.farm() returns _ and @plan.farm() == @farm
  // It begins with all of the farm's grass, and never has any other.
  claim @opening == opening_position(@farm)
  claim @opening.fits(@farm) and every turn in @turns { turn.move.to.fits(@farm) }
  // The farm can be grazed clean, and in no fewer moves than this.
  claim is_shortest_win(@farm, @opening, @best_route)
  // The moves are all legal, and each begins where the one before it ended.
  claim every turn in @turns {
    turn.move.is_lift() or step(@farm, turn.move.from, turn.move.direction) == turn.move
  }
  claim every i, turn in @turns {
    turn.move.from == if i == 0 { @opening } else { @turns[i - 1].move.to }
  }
  // No move is made once the farm is clean.
  claim every turn in @turns { turn.move.from.tufts != 0 }
  // The farmer lifts her only when she's stuck. He puts her exactly where she stood before the
  // crash, and changes no grass.
  claim every i, turn in @turns {
    if turn.move.is_lift() {
      @farm.is_blocked(turn.move.from.square)
        and i > 0
        and turn.move.to == @turns[i - 1].move.from
        and turn.move.to.tufts == turn.move.from.tufts
    }
  }
  // At most one lift stands.
  claim every later, turn in @turns {
    if turn.move.is_lift() {
      every earlier in 0..later { not @turns[earlier].move.is_lift() }
    }
  }
  // What's recorded about her chances is true.
  claim every turn in @turns { is_true_verdict(@farm, turn.move.to, turn.route) }

// Returns none for a farm that can't be grazed clean.
pub fn begin(plan: Plan) -> Attempt? {
  claim (result is none) == not can_finish(plan.farm(), opening_position(plan.farm()))
  claim if result is some(attempt) { attempt.farm == plan.farm() and attempt.turns.is_empty() }
  claim if result is some(attempt) { attempt.opening == opening_position(plan.farm()) }
  claim if result is some(attempt) { attempt.plan == plan }

  farm = plan.farm()
  opening = opening_position(farm)
  Attempt { plan, farm, opening, best_route: try find_route(plan, opening) }
}

pub fn Attempt.position(self) -> Position {
  turn = @turns.last() else return @opening
  turn.move.to
}

pub spec fn Attempt.situation(self) -> Situation {
  turn = @turns.last()
    else return Situation { position: @opening, before: @opening, is_farmer_free: true }

  is_farmer_free = every other in @turns { other.move.travel != :lift }
  Situation { position: turn.move.to, before: turn.move.from, is_farmer_free }
}

// Whether she can still finish, with the farmer's help if he hasn't come yet.
pub spec fn Attempt.has_chances(self) -> Bool { farmer.has_chances(@farm, @situation()) }

// A shortest way to finish from where she is now.
pub fn Attempt.route(self) -> List<Choice>? {
  claim (result is not none) == @has_chances()
  claim if result is some(choices) { is_shortest_finish(@farm, @situation(), choices) }

  proof chances_follow_the_search(self)
  if @steps_after(@turns.size) is some(steps) { return on_foot(steps) }
  if not @can_call_farmer() { return none }
  [Choice.call_farmer] + on_foot(try @steps_after(@turns.size - 1))
}

proof fn chances_follow_the_search(attempt: Attempt) {
  spec now = attempt.situation()
  spec is_waiting = farmer.is_waiting(attempt.farm, now)
  spec verdict = attempt.steps_after(attempt.turns.size - if is_waiting { 1 } else { 0 })
  claim is_waiting == (attempt.can_call_farmer() and not can_finish(attempt.farm, now.position))
  claim attempt.has_chances() == can_finish(attempt.farm, farmer.footing(attempt.farm, now))
  claim if verdict is some(steps) {
    if is_waiting {
      is_shortest_finish(attempt.farm, now, [Choice.call_farmer] + on_foot(steps))
    } else {
      is_shortest_finish(attempt.farm, now, on_foot(steps))
    }
  }

  farmer.verdict_stands(attempt.farm, now, verdict)
}

// A perfect score can't be beaten by calling the farmer.
pub proof fn perfect_stays_perfect(attempt: Attempt) {
  require attempt.turns.is_empty()

  claim is_shortest_finish(attempt.farm, attempt.situation(), on_foot(attempt.best_route))

  chances_follow_the_search(attempt)
}

// A shortest way to finish on foot, from where she was after this many moves.
fn Attempt.steps_after(self, count: Size) -> List<Direction>? {
  if count == 0 { @best_route } else { @turns[count - 1].route }
}

pub fn Attempt.moves(self) -> List<Move> {
  claim result.size == @turns.size and every i, move in result { move == @turns[i].move }

  @turns.map(turn => turn.move)
}

pub fn Attempt.last_move(self) -> Move? { @turns.last()?.move }

pub fn Attempt.is_won(self) -> Bool {
  claim result == every square: Square { not @position().has_grass(@farm, square) }

  proof moves.clean_means_no_grass(@farm, @position())
  @position().is_clean()
}

pub fn Attempt.is_stuck(self) -> Bool { @farm.is_blocked(@position().square) }

pub fn Attempt.can_call_farmer(self) -> Bool {
  @last_move() is not none and @is_stuck() and not @turns.any(turn => turn.move.is_lift())
}

pub fn Attempt.is_lost(self) -> Bool {
  claim result == not @has_chances()

  @route() is none
}

// A move is sound if she could finish on foot after it, or after the lift that followed it.
spec fn Attempt.is_sound(self, index: Size) -> Bool {
  (@turns.get(index) is some(turn) and can_finish(@farm, turn.move.to))
    or (@turns.get(index + 1) is some(next)
      and next.move.is_lift()
      and can_finish(@farm, next.move.to))
}

// How many moves she made before the one that has left her unable to finish on foot.
pub fn Attempt.moves_before_mistake(self) -> Size? {
  claim (result is none) == can_finish(@farm, @position())
  claim match result {
    some(count) => @turns.get(count) is some(mistake)
      and can_finish(@farm, mistake.move.from)
      and not can_finish(@farm, mistake.move.to)
    none => every i in 0..@turns.size { @is_sound(i) }
  }

  // It's the only such move, so a review back to it strikes out no move that was sound.
  claim if result is some(count) {
    every i in 0..@turns.size { @is_sound(i) == (i < count) }
  }

  count = @turns.find_last_where(turn => turn.route is not none).map(last => last + 1) else 0
  prove every i in 0..count { @is_sound(i) } by {
    if not @is_sound(i) { stays_lost(self, i, count - 1) }
  }

  if count < @turns.size { count } else { none }
}

proof fn stays_lost(attempt: Attempt, mistake: Size, later: Size) {
  require mistake <= later < attempt.turns.size
  require not attempt.is_sound(mistake)

  claim not can_finish(attempt.farm, attempt.turns[later].move.to)

  move = attempt.turns[later].move
  if move.is_lift() {
    if later > mistake + 1 { stays_lost(attempt, mistake, later - 2) }
  } else if later > mistake {
    stays_lost(attempt, mistake, later - 1)
    search.lost_for_good(attempt.farm, move)
  }
}

// Returns none, and changes nothing, if she can't go that way or has already finished.
pub fn Attempt.play(edit self, direction: Direction) -> Move? {
  claim @farm == old @farm
  claim result == if old @is_won() { none } else { step(@farm, old @position(), direction) }
  claim match result {
    some(move) => @turns.size == old @turns.size + 1
      and (old @turns).is_prefix_of(@turns)
      and @turns[@turns.size - 1].move == move
    none => identical(self, old self)
  }

  // No step brings back chances that have gone.
  claim if @has_chances() { old @has_chances() }

  if @is_won() { return none }
  move = try step(@farm, @position(), direction)
  proof chances_follow_the_search(self)
  proof search.lost_for_good(@farm, move)
  @turns.push(Turn { move, route: find_route(@plan, move.to) })
  proof chances_follow_the_search(self)
  move
}

// Returns none, and changes nothing, unless she's stuck and he hasn't come yet.
pub fn Attempt.call_farmer(edit self) -> Move? {
  claim @farm == old @farm
  claim (result is not none)
    == (old @turns.size > 0 and old @is_stuck() and old @situation().is_farmer_free)
  claim (result is not none) == old @can_call_farmer()
  claim match result {
    some(lift) => lift.is_lift()
      and @turns.size == old @turns.size + 1
      and (old @turns).is_prefix_of(@turns)
      and @turns[@turns.size - 1].move == lift
    none => identical(self, old self)
  }

  // Calling him neither costs her her chances nor brings them back.
  claim @has_chances() == old @has_chances()

  if not @can_call_farmer() { return none }
  proof chances_follow_the_search(self)
  before_crash = @turns.size - 1
  lift = lift_after(@turns[before_crash].move)
  @turns.push(Turn { move: lift, route: @steps_after(before_crash) })
  proof chances_follow_the_search(self)
  lift
}

// Takes back the last move, and returns it.
pub fn Attempt.take_back(edit self) -> Move? {
  claim @farm == old @farm
  claim (result is none) == old @turns.is_empty()
  claim @turns == (old @turns)[..max(old @turns.size - 1, 0)]
  claim if result is some(move) { move.to == old @position() and move.from == @position() }

  turn = try @turns.pop()
  turn.move
}
