import test_tabs { css, open_tab, wait }
import ./viewer { heard, play, rush, score }

with test_tabs

test "the commentators weigh a bite, and hold their breath until a slide has ended" {
  tab = open_tab("/")
  expect heard(tab).starts_with("Good morning.")
  play(tab, "r")
  expect heard(tab) == "A thoughtful mouthful. 49 grams. / And look what it leaves. Slick as a cod."
  rush(tab, "rrrl")
  expect heard(tab) == "She's away… / …"
  wait(2s)
  expect heard(tab).starts_with("2 rows down, 2 rows up, and 22.6 through the valley.")
}

test "they explain a refused step, and then get back to the grazing" {
  tab = open_tab("/")
  play(tab, "rrrr")
  play(tab, "r")
  expect heard(tab).starts_with("She won't put a hoof in that stream.")
  play(tab, "u")
  expect heard(tab).contains("grams")
}

test "they say that her chances are gone at the move that ends them, and not before" {
  tab = open_tab("/")
  always(() => not heard(tab).contains("chances"), () => play(tab, "rr"))
  play(tab, "l")
  expect heard(tab).contains("With that, her chances are gone.")
  play(tab, "r")
  expect heard(tab).contains("Her chances are gone, but she carries on.")
}

test "doing as Þórdís says finishes the farm, in as many moves as she promises" {
  tab = open_tab("/")
  rush(tab, "ud")
  for moves_left in reverse 1..=17 {
    tab.click("Hint: ask Þórdís")
    expect heard(tab).contains("in {moves_left} more move") and tab.count(css(".scribbles")) == 1
    way = ["left", "right", "up", "down"].first_where(word => heard(tab).contains("step {word}."))
    tab.press(way else panic("she named no direction"))
  }

  wait(1s)
  expect score(tab) == ["17/17", "19", "17"] and tab.is_disabled("Hint: ask Þórdís")
}
