// Keeps her career in the browser.
import storage
import widgets/toasts
import ./rules/career { Career }
import ./rules/farm { Farm }
import ./rules/moves { Move }
import ./rules/season { Round }

live saved = storage.slot("career", Career {})
pub live lifetime = @saved.value

task report_damage {
  run while @saved.is_unreadable

  toasts.show(
    "Sóley's saved career can't be read, so a new one begins.",
    kind: :warning,
    duration: 0s,
  )
}

pub fn note_move(farm: Farm, move: Move) { @saved.change(it => it.count_move(farm, move)) }

pub fn note_finish(round: Round, count: Size) { @saved.change(it => it.count_finish(round, count)) }

pub fn note_review() { @saved.change(it => it.reviews.increment_capped()) }
