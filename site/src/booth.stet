// The commentary booth.
import ./game
import ./picture/portraits { Asgeir, Thordis }
import ./script

live exchange = script.exchange(game.venue, game.attempt, game.shot)

pub view Booth() {
  <div class="booth" role="status">
    <Remark speaker="Ásgeir" manner="whispering" words={@exchange.0}><Asgeir/></Remark>
    <Remark speaker="Þórdís" manner="quieter still" words={@exchange.1}><Thordis/></Remark>
  </div>
}

view Remark(speaker: Str, manner: Str, words: Str, children: view()) {
  <div class="remark">
    children()
    <div>
      <p class="speaker">{speaker} <i aria-hidden="true">" {manner}"</i></p>
      <p class="words" key={words}>{words}</p>
    </div>
  </div>
}
