// Keeps her career in the browser.
import storage
import widgets/toasts
import ./rules/career { Career }
import ./rules/farm { Farm }
import ./rules/moves { Move }
import ./rules/venue { Venue }

live saved = storage.slot("career", Career {})
pub live lifetime = @saved.value

task report_damage {
  run while @saved.is_unreadable

  toasts.show(
    "Sóley's saved career can't be read, so a new one begins.",
    kind: :warning,
    duration: 0s,
  )
}

// `number` is how many moves she has made in this attempt, with this one.
pub fn note_move(venue: Venue, farm: Farm, move: Move, number: Size) {
  @saved.change(it => {
    it.count_move(farm, move)
    if move.to.is_clean() and venue is :season(round) { it.count_finish(round, number) }
  })
}

pub fn note_review() { @saved.change(it => it.reviews.increment_capped()) }
