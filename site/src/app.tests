import test_tabs { css, open_tab, wait }
import ./rules/moves { Direction }
import ./rules/season { Round }
import ./viewer {
  Press, apply_key, at_farm, banner, drawn_map, ewe_place, heard, play, rush, score,
}

with test_tabs

test "keys and buttons both move her, and each mouthful leaves bare earth" {
  tab = open_tab("/")
  tab.click("Step right")
  play(tab, "ru")
  expect drawn_map(tab) == "...ww~www_ww." + "...ww~www_ww."
  expect score(tab) == ["3/17", "3", "17"]

  // Row 2 is at 2 × 58, and the back lane is 1.5 lanes deep. A ridge of 3 is rounded to 2.75.
  expect ewe_place(tab) == "translate(138.5 -216.0)"
}

test "a slide spares the grass that it passes, and eats only once it lands" {
  tab = open_tab("/")
  rush(tab, "rrrrl")
  wait(600ms)
  expect tab.count(css(".ewe .sliding")) == 1
  expect drawn_map(tab).ends_with(".....~www_ww.")
  wait(1s)
  expect drawn_map(tab).ends_with(".....~w.w_ww.")
  expect ewe_place(tab) == "translate(413.5 -112.0)"
}

test "a refused step and a held key cost no moves" {
  tab = open_tab("/")
  play(tab, "ld")
  tab.key_down("right")
  tab.key_repeat("right")
  wait(1s)
  expect score(tab) == ["1/17", "1", "17"]
}

test "the ticker says what's on air, and quotes her real statistics" {
  tab = open_tab("/")
  play(tab, "rrrru")
  expect tab.texts(css(".ticker > *")) == ["Live", "No. 1 Sóley", "Career mouthfuls: 5"]
  tab.press("z")
  expect tab.texts(css(".ticker b")) == ["Review"]
}

// Each key is followed by a pause of up to a second, so films are cut off at every stage.
test "however the keys are timed, the page ends up showing the true state" (
  keys: [(Press, u8); 14],
) {
  set_time_limit(120s)
  tab = at_farm("smokehouse", frame_rate: 5)
  var model = Round.smokehouse.new_attempt()

  // She begins just below the ridge, where there's more to go wrong.
  rush(tab, "urrd")
  for direction in [Direction.up, :right, :right, :down] { _ = model.play(direction) }
  for (key, pause) in keys {
    tab.press(key.name)
    wait(4ms * pause)
    apply_key(edit model, key.name)
  }

  wait(5s)
  square = model.position().square
  expect tab.name_of(css(".scene"))
    == "Sóley is on square {square.row + 1} of lane {square.lane + 1}"
  expect tab.count(css(".scene .grass")) == model.position().tufts_left()
  expect score(tab)[1] == "{model.turns.size}"
  expect heard(tab).contains("chances are gone") == model.is_lost()
  expect banner(tab).has("Chances gone") == model.is_lost()
  expect banner(tab).has("Call the farmer") == model.can_call_farmer()
}

test "random clicks and reloads break nothing" {
  set_time_limit(120s)
  open_tab("/").run_random_steps(60)
}
