// The captions that television lays over the picture.
import ./game
import ./rules/feats

pub view Scoreboard() {
  live eaten = game.farm.tuft_count - game.shown_position.tufts_left()

  <div class="scoreboard">
    <h2><b>{game.round.stage}</b> " {game.round.place}: {game.round.title}"</h2>
    <dl>
      <div><dt>"Mouthfuls"</dt><dd>"{@eaten}/{game.farm.tuft_count}"</dd></div>
      <div><dt>"Moves"</dt><dd>"{game.attempt.turns.size}"</dd></div>
      <div><dt>"Perfect"</dt><dd>"{game.round.perfect_score()}"</dd></div>
    </dl>
    <div class="meter" style.width="{100 * @eaten / game.farm.tuft_count}%"></div>
  </div>
}

pub view SpeedGun() {
  move = (game.analyzed else game.filmed) else return

  if feats.is_big_slide(move) {
    <p class="speed-gun">
      <small>"Valley speed"</small>
      <b>{feats.top_speed(feats.drop_of(move)).to_fixed(1)}</b>
      " km/h"
    </p>
  }
}
