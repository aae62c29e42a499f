// Her lifetime statistics. A review takes back a move, but the statisticians saw it and it stays.
import json { Json }
import ./farm { Farm }
import ./feats
import ./moves { Move }
import ./season { Round }
import ./standings { Prize }

pub data Career {
  // Her fewest moves at each farm that she has finished, by the round's name.
  best_scores: Map<Text, Size> = Map(),
  mouthfuls: Size = 0,
  rows_fallen: Size = 0,
  buttercups: Size = 0,
  chimneys_cleared: Size = 0,
  chimneys_entered: Size = 0,
  reviews: Size = 0,
  times_carried: Size = 0,
}

pub Career is Json

// A save can be edited by hand, so a count may already be at its limit.
pub fn Career.count_move(edit self, farm: Farm, move: Move) {
  claim @times_carried == old @times_carried + if move.is_lift() { 1 } else { 0 }
    or @times_carried == old @times_carried == Size.largest()

  // A lift that changes no grass and ends on her feet is counted as nothing else.
  claim if move.is_lift() and not move.is_mouthful() and not farm.is_blocked(move.to.square) {
    identical(self, Career { ..old self, times_carried: @times_carried })
  }

  if move.is_lift() { @times_carried.increment_capped() }
  if move.is_mouthful() { @mouthfuls.increment_capped() }
  @rows_fallen.add_capped(feats.drop_of(move))
  if feats.takes_buttercup(farm, move) { @buttercups.increment_capped() }
  if feats.clears(farm, move, :chimney) { @chimneys_cleared.increment_capped() }
  if farm.obstacle(move.to.square) == :chimney { @chimneys_entered.increment_capped() }
}

pub fn Career.count_finish(edit self, round: Round, moves: Size) {
  claim @best_scores.get(round.name) == min(moves, old @best_scores.get(round.name) else moves)

  // No record of hers is ever lost or made worse.
  claim every name, before in old @best_scores {
    @best_scores.get(name) is some(now) and now <= before
  }

  // She's given no score, and so no medal, at any other farm.
  claim every name: Text {
    name == round.name or @best_scores.get(name) == old @best_scores.get(name)
  }

  @best_scores[round.name] = standings.better_score(moves, @best(round))
}

pub fn Career.best(self, round: Round) -> Size? { @best_scores.get(round.name) }

pub fn Career.prize(self, round: Round) -> Prize? {
  standings.prize(try @best(round), round.perfect_score())
}

pub fn Career.next_fixture(self) -> Round {
  Round.all.first_where(round => @best(round) is none) else :final
}

// Each statistic's name and value.
pub fn Career.statistics(self) -> List<(Text, Text)> {
  claim never panics

  [
    ("Career mouthfuls", @mouthfuls.with_commas()),
    ("Mouthfuls per stomach", (F64(@mouthfuls) / 4.0).to_fixed(2)),
    ("Roof damage, in krónur", @total(1850)),
    ("Rows fallen", @rows_fallen.with_commas()),
    ("Buttercups", @buttercups.with_commas()),
    ("Record against chimneys", "{@chimneys_cleared}–{@chimneys_entered}"),
    ("Times carried", @times_carried.with_commas()),
    ("Video reviews won", "{@reviews} of {@reviews}"),
    ("Chews, all clockwise", @total(61)),
    ("Regrets", "0"),
  ]
}

fn Career.total(self, per_mouthful: Int) -> Text {
  @mouthfuls.checked_mul(per_mouthful)?.with_commas() else "Untold"
}
