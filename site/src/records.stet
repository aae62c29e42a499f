// Keeps her career in the browser.
import storage
import ./rules/career { Career }
import ./rules/moves { Move }
import ./rules/season { Round }

live saved = storage.slot("career", Career {})
pub live lifetime = @saved.value

// `number` is how many moves she has made in this attempt, with this one.
pub fn note_move(round: Round, move: Move, number: Size) {
  @saved.change(it => {
    it.count_move(round.farm(), move)
    if move.to.is_clean() { it.count_finish(round, number) }
  })
}

pub fn note_review() { @saved.change(it => it.reviews.increment_capped()) }
