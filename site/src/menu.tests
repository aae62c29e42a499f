import test_tabs { css, open_tab, wait }
import ./rules/season { Round }
import ./viewer {
  at_farm, brook_route, career_card, career_figures, heard, play, rush, score, visit_farm,
}

with test_tabs

test "every farm can be chosen and grazed clean from the keyboard" {
  set_time_limit(120s)
  round = Round.all[each(0..Round.all.size)]
  tab = at_farm(round.name, frame_rate: 5)
  for direction in round.new_attempt().best_route { tab.press(direction.name) }
  wait(2500ms)
  tab.click("See the result")
  expect tab.is_visible("A perfect round")
  expect tab.is_visible(if round == :final { "Her medals" } else { "Next farm" })
}

test "her best score survives a reload and a worse round, and play resumes at the next farm" {
  tab = open_tab("/")
  rush(tab, "ud" + brook_route)
  tab.reload()
  expect tab.has_text(css(".scoreboard"), "Heat 2")
  visit_farm(tab, "brook")
  play(tab, "udud" + brook_route)
  tab.click("Farms")
  expect tab.texts(css(".fixture .best")) == ["19 moves"] and tab.count(css(".fixture .gold")) == 1
}

test "her career counts what she did, even what was struck out" {
  tab = open_tab("/")
  visit_farm(tab, "smokehouse")

  // She eats the front lane down to the stream, and turns back: a drop of two, into the chimney.
  play(tab, "urrdrrrrl")
  expect heard(tab).starts_with("She's in the chimney.") and tab.count(css(".upended")) == 1
  tab.press("z")
  expect career_card(tab) == [
    ("Career mouthfuls", "8"),
    ("Mouthfuls per stomach", "2.00"),
    ("Roof damage, in krónur", "14,800"),
    ("Rows fallen", "2"),
    ("Buttercups", "0"),
    ("Record against chimneys", "0–1"),
    ("Times carried", "0"),
    ("Video reviews won", "1 of 1"),
    ("Chews, all clockwise", "488"),
    ("Regrets", "0"),
  ]
}

test "two tabs add to the same career" {
  (first, second) = (open_tab("/"), open_tab("/"))
  for _ in 0..3 {
    first.press("right")
    second.press("right")
  }

  expect career_figures(first, ["Career mouthfuls"]) == ["6"]
}

test "a damaged save starts a new career" {
  tab = open_tab("/")
  tab.store(:local, "career", `{"mouthfuls":-4}`)
  tab.reload()
  play(tab, "r")
  expect career_figures(tab, ["Career mouthfuls"]) == ["1"]
}

test "keys don't move her while the rules are open" {
  tab = open_tab("/")
  tab.click("Rules")
  expect tab.is_visible("Eat every green square.")
  rush(tab, "rr")
  tab.click("Close")
  play(tab, "r")
  expect score(tab) == ["1/17", "1", "17"]
}

test "choosing the farm that she is on keeps her moves" {
  tab = open_tab("/")
  play(tab, "rr")
  visit_farm(tab, "brook")
  expect score(tab) == ["2/17", "2", "17"]
}

test "clearing the chimney to reach the buttercup goes on her record" {
  tab = open_tab("/")
  visit_farm(tab, "smokehouse")
  play(tab, "urrdrrrrulld")
  names = ["Rows fallen", "Buttercups", "Record against chimneys"]
  expect career_figures(tab, names) == ["3", "1", "1–0"]
}

test "she can still play when her saved mouthfuls have been edited to an absurd number" {
  tab = open_tab("/")
  tab.store(:local, "career", `{"mouthfuls":9000000000000000}`)
  tab.reload()
  play(tab, "r")
  expect career_figures(tab, ["Career mouthfuls"]) == ["9,000,000,000,000,001"]
}

test "with any one count saved at its limit, she can still do everything that's counted" {
  count = each(
    "mouthfuls",
    "rows_fallen",
    "buttercups",
    "chimneys_cleared",
    "chimneys_entered",
    "reviews",
    "times_carried",
  )
  tab = open_tab("/")
  tab.store(:local, "career", "\{\"{count}\":{Size.largest()}}")
  visit_farm(tab, "smokehouse")

  // She's lifted out of the chimney, and after two reviews she clears it and takes the buttercup.
  rush(tab, "urrdrrrrl")
  for key in ["f", "z", "z"] { tab.press(key) }
  play(tab, "ulld")
  expect score(tab) == ["12/19", "12", "20"]
}
