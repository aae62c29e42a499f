test "the words give up on her exactly when no route is left" (
  round: Round,
  lead_in: u8,
  wander: [Direction; 5],
) {
  set_time_limit(120s)
  var run = round.new_attempt()
  for direction in run.best_route[..lead_in % run.best_route.size] + wander {
    _ = run.play(direction)
    (his, hers) = commentary(round, run)
    expect "{his} {hers}".contains("chances are gone") == (run.route() is none)
  }
}
