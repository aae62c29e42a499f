import ./rules/moves { Direction }

test "the words give up on her exactly when no route is left" (
  round: Round,
  lead_in: u8,
  wander: [Direction; 5],
) {
  set_time_limit(120s)
  var run = round.new_attempt()
  for direction in run.best_route[..lead_in % run.best_route.size] + wander {
    _ = run.play(direction)
    (his, hers) = commentary(:season(round), run)
    expect "{his} {hers}".contains("chances are gone") == (run.route() is none)
  }
}

fn mentions(words: Exchange, phrase: Str) -> Bool {
  "{words.0} {words.1}".lower_ascii().contains(phrase)
}

test "every lament says that her chances are gone, and no other line mentions them" {
  // This round begins with a crash and a lift.
  var run = Round.final.new_attempt()
  _ = run.play(:up)
  expect run.call_farmer() is not none
  for direction in copy run.best_route { _ = run.play(direction) }
  weight = weigh(run.moves()[2])
  var others =
    Round.all.map(welcome) + Obstacle.all.map(refusal) + [ovation(weight), guest_welcome("Hóll")]
  others += Obstacle.all.map(plea)
  defeats =
    Obstacle.all.map(obstacle => Defeat.stuck(obstacle)) + [:just_now, :earlier, :lifted_in_vain]

  // This is more cues than the longest list has lines.
  for cue in 0..40 {
    for defeat in defeats {
      expect mentions(lament(defeat, cue, weight), "chances are gone")
    }

    others += [held_breath(cue), under_review(cue), reprieve(cue)]
    others += Direction.all.map(direction => advice(:step(direction), cue))
      + [advice(:call_farmer, cue)]
    for move in run.moves() {
      others += Play.all.map(play => call(play, move, cue)) + [highlight(run.farm, cue, move)]
    }
  }

  expect others.first_where(words => mentions(words, "chance")) is none
}

// Makes each move, and counts the weights that are given once she has come to rest.
fn expect_bites_weighed(round: Round, route: [Direction]) {
  var run = round.new_attempt()
  for direction in route {
    grass_before = run.position().tufts_left()
    if run.play(direction) is none { continue }
    (his, hers) = exchange(:season(round), run, :waiting)
    weights = "{his} {hers}".split_text(" grams").list().size - 1
    expect weights == grass_before - run.position().tufts_left()
  }
}

test "in a perfect round, they weigh every bite once, and nothing else" {
  round = Round.all[each(0..Round.all.size)]
  expect_bites_weighed(round, round.new_attempt().best_route)
}

test "when she strays, they weigh every bite once, and nothing else" (
  round: Round,
  lead_in: u8,
  wander: [Direction; 8],
) {
  set_time_limit(120s)
  route = round.new_attempt().best_route
  expect_bites_weighed(round, route[..lead_in % route.size] + wander)
}

test "Heat 3's advice about the chimney says which lane it means" {
  expect mentions(welcome(:smokehouse), "in the front lane, fall two and she's in it. fall three")
}
