test "the words give up on her exactly when no route is left" (
  round: Round,
  lead_in: u8,
  wander: [Direction; 5],
) {
  set_time_limit(120s)
  var run = round.new_attempt()
  for direction in run.best_route[..lead_in % run.best_route.size] + wander {
    _ = run.play(direction)
    (his, hers) = commentary(round, run)
    expect "{his} {hers}".contains("chances are gone") == (run.route() is none)
  }
}

fn mentions(words: Exchange, phrase: Str) -> Bool {
  "{words.0} {words.1}".lower_ascii().contains(phrase)
}

test "every lament says that her chances are gone, and no other line mentions them" {
  var run = Round.final.new_attempt()
  for direction in copy run.best_route { _ = run.play(direction) }
  var others = Round.all.map(welcome) + Obstacle.all.map(refusal) + [ovation()]
  defeats = Obstacle.all.map(obstacle => Defeat.stuck(obstacle)) + [:just_now, :earlier]

  // This is more cues than the longest list has lines.
  for cue in 0..40 {
    for defeat in defeats { expect mentions(lament(defeat, cue), "chances are gone") }
    others += [held_breath(cue), under_review(cue), reprieve(cue)]
    others += Direction.all.map(direction => advice(direction, cue))
    for move in run.moves() {
      others += Play.all.map(play => call(play, move, cue)) + [highlight(run.farm, cue, move)]
    }
  }

  expect others.first_where(words => mentions(words, "chance")) is none
}
