// The commentary booth.
import ./game
import ./picture/portraits { Asgeir, Thordis }
import ./script { Exchange }

live exchange: Exchange = match game.shot {
  // They don't give away how a slide ends.
  :moving(move) if move.travel is :slide(_) => script.held_breath(game.attempt.turns.size)
  :refusing(obstacle) => script.refusal(obstacle)
  :advising(direction) => script.advice(direction, game.attempt.route()?.size else 0)
  :reviewing(_) => script.under_review(game.attempt.turns.size)
  :replaying(number, move) => script.highlight(game.farm, number, move)
  :overturned(_) if game.is_in_contention => script.reprieve(game.attempt.turns.size)
  :waiting | :moving(_) | :overturned(_) | :result => script.commentary(game.round, game.attempt)
}

pub view Booth() {
  <div class="booth" role="status">
    <Remark speaker="Ásgeir" manner="whispering" words={@exchange.0}><Asgeir/></Remark>
    <Remark speaker="Þórdís" manner="quieter still" words={@exchange.1}><Thordis/></Remark>
  </div>
}

view Remark(speaker: Str, manner: Str, words: Str, children: view()) {
  <div class="remark">
    children()
    <div>
      <p class="speaker">{speaker} <i aria-hidden="true">" {manner}"</i></p>
      <p class="words" key={words}>{words}</p>
    </div>
  </div>
}
