// The captions that television lays over the picture.
import ./exhibition
import ./game
import ./rules/feats
import ./script

pub view Scoreboard() {
  live eaten = game.farm.terrain.tuft_count - game.shown_position.tufts_left()

  <div class="scoreboard">
    <div class="billing">
      <h2>
        <b>{game.venue.stage()}</b> " {game.venue.place()}"
        if game.venue is :season(round) { ": {round.title}" }
      </h2>
      if exhibition.can_keep_farm {
        <button class="plain" on.click={await exhibition.keep_farm()}>"Keep this farm"</button>
      }
    </div>
    <dl>
      <div><dt>"Mouthfuls"</dt><dd>"{@eaten}/{game.farm.terrain.tuft_count}"</dd></div>
      <div><dt>"Moves"</dt><dd>"{game.attempt.turns.size}"</dd></div>
      <div><dt>"Perfect"</dt><dd>"{game.venue.perfect_score()}"</dd></div>
    </dl>
    <div class="meter" style.width="{100 * @eaten / game.farm.terrain.tuft_count}%"></div>
  </div>
}

pub view SpeedGun() {
  if game.shot is :reviewing(_) { return }

  move = (game.analyzed else game.filmed) else return

  if feats.is_big_slide(move) {
    <p class="speed-gun">
      <small>"Valley speed"</small>
      <b>{feats.top_speed(feats.drop_of(move)).to_fixed(1)}</b>
      " km/h"
    </p>
  }
}

// The strip along the bottom, for announcements.
pub view Banner() {
  match game.shot {
    :reviewing(_) => <p class="banner solemn">
      <b>"Video review"</b><span>"Silence, please"</span>
    </p>
    :replaying(number, _) => <p class="banner">
      <b>"Highlights"</b><span>"{number} of {game.attempt.turns.size}"</span>
      <button autofocus on.click={game.open_result()}>"Skip"</button>
    </p>
    :moving(_) => return
    _ if game.attempt.is_won() => <p class="banner">
      <b>"Grazed clean"</b><button autofocus on.click={game.open_result()}>"See the result"</button>
    </p>
    _ if game.attempt.is_lost() => <p class="banner grave"><b>"Chances gone"</b><WaysOut/></p>
    _ if game.attempt.is_stuck() => <p class="banner solemn"><b>"Stuck"</b><WaysOut/></p>
    :overturned(struck) => <p class="banner solemn">
      <b>"Decision"</b><span>{script.ruling(struck)}</span>
    </p>
    else => return
  }
}

view WaysOut() {
  if game.attempt.can_call_farmer() {
    <button class="call" on.click={game.call_farmer()}>"Call the farmer"</button>
  }
  <button aria-label="Review back to the mistake" on.click={game.review_mistake()}>
    <span>"Review" <span class="rest">" back to the mistake"</span></span>
  </button>
}
