// The captions that television lays over the picture.
import ./game

pub view Scoreboard() {
  live eaten = game.farm.tuft_count - game.shown_position.tufts_left()

  <div class="scoreboard">
    <h2><b>{game.round.stage}</b> " {game.round.place}: {game.round.title}"</h2>
    <dl>
      <div><dt>"Mouthfuls"</dt><dd>"{@eaten}/{game.farm.tuft_count}"</dd></div>
      <div><dt>"Moves"</dt><dd>"{game.attempt.turns.size}"</dd></div>
      <div><dt>"Perfect"</dt><dd>"{game.round.perfect_score()}"</dd></div>
    </dl>
    <div class="meter" style.width="{100 * @eaten / game.farm.tuft_count}%"></div>
  </div>
}
