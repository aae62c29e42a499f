// The strip in the top bar, which says what's on air and offers a statistic every few moves.
import ./game
import ./records

const trivia = [
  "Unbeaten on Tuesdays, except in competition",
  "Has never knowingly faced north",
  "Lifetime record against gates: 1 win, 212 losses",
  "Possession this season: 100%",
  "Expected mouthfuls (xM): all of them",
  "Longest stare: 3 hours 12 minutes, at a bucket",
  "Left-hoofed, on both left hooves",
  "Has been four sweaters",
  "Words given in interviews: 1",
]

// Her real statistics take turns with the trivia.
live caption = {
  turn = records.lifetime.mouthfuls / 4
  statistics = records.lifetime.statistics()
  (name, figure) = statistics[turn / 2 % statistics.size]
  if turn % 2 == 0 { "{trivia[turn / 2 % trivia.size]}" } else { "{name}: {figure}" }
}

pub view Ticker() {
  <p class="ticker">
    match game.shot {
      :reviewing(_) => <b>"Review"</b>
      :replaying(_, _) => <b>"Replay"</b>
      else => <b class="live">"Live"</b>
    }
    <strong>"No. 1 Sóley"</strong>
    <span>{@caption}</span>
  </p>
}
