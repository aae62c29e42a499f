import test_tabs { css, open_tab, wait }
import ./viewer { drawn_map, ewe_place, play, rush, score }

with test_tabs

test "keys and buttons both move her, and each mouthful leaves bare earth" {
  tab = open_tab("/")
  tab.click("Step right")
  play(tab, "ru")
  expect drawn_map(tab) == "...ww~www_ww." + "...ww~www_ww."
  expect score(tab) == ["3/17", "3", "17"]

  // Row 2 is at 2 × 58, and the back lane is 1.5 lanes deep. A ridge of 3 is rounded to 2.75.
  expect ewe_place(tab) == "translate(138.5 -216.0)"
}

test "a slide spares the grass that it passes, and eats only once it lands" {
  tab = open_tab("/")
  rush(tab, "rrrrl")
  wait(600ms)
  expect tab.count(css(".ewe .sliding")) == 1
  expect drawn_map(tab).ends_with(".....~www_ww.")
  wait(1s)
  expect drawn_map(tab).ends_with(".....~w.w_ww.")
  expect ewe_place(tab) == "translate(413.5 -112.0)"
}

test "a refused step and a held key cost no moves" {
  tab = open_tab("/")
  play(tab, "ld")
  tab.key_down("right")
  tab.key_repeat("right")
  wait(1s)
  expect score(tab) == ["1/17", "1", "17"]
}

test "the ticker says what's on air, and quotes her real statistics" {
  tab = open_tab("/")
  play(tab, "rrrru")
  expect tab.texts(css(".ticker > *")) == ["Live", "No. 1 Sóley", "Career mouthfuls: 5"]
  tab.press("z")
  expect tab.texts(css(".ticker b")) == ["Review"]
}
