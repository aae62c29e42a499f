import test_tabs { css, open_tab, role, wait }
import ./viewer {
  brook_route, build, career_card, career_figures, heard, kept_farms, play, play_draft, rush, score,
  starter_route, visit_farm,
}

with test_tabs

test "her best score survives a reload and a worse round, and play resumes at the next farm" {
  tab = open_tab("/")
  rush(tab, "ud" + brook_route)
  tab.reload()
  expect tab.has_text(css(".scoreboard"), "Heat 2")
  visit_farm(tab, "brook")
  play(tab, "udud" + brook_route)
  tab.click("Farms")
  expect tab.texts(css(".fixture .best")) == ["19 moves"] and tab.count(css(".fixture .gold")) == 1
}

test "her career counts what she did, even what was struck out" {
  tab = open_tab("/")
  visit_farm(tab, "smokehouse")

  // She eats the front lane down to the stream, and turns back: a drop of two, into the chimney.
  play(tab, "urrdrrrrl")
  expect heard(tab).starts_with("She's in the chimney.") and tab.count(css(".upended")) == 1
  tab.press("z")
  expect career_card(tab) == [
    ("Career mouthfuls", "8"),
    ("Mouthfuls per stomach", "2.00"),
    ("Roof damage, in krónur", "14,800"),
    ("Rows fallen", "2"),
    ("Buttercups", "0"),
    ("Record against chimneys", "0–1"),
    ("Times carried", "0"),
    ("Video reviews won", "1 of 1"),
    ("Chews, all clockwise", "488"),
    ("Regrets", "0"),
  ]
}

test "clearing the chimney to reach the buttercup goes on her record" {
  tab = open_tab("/")
  visit_farm(tab, "smokehouse")
  play(tab, "urrdrrrrulld")
  names = ["Rows fallen", "Buttercups", "Record against chimneys"]
  expect career_figures(tab, names) == ["3", "1", "1–0"]
}

test "two tabs add to the same career" {
  (first, second) = (open_tab("/"), open_tab("/"))
  for _ in 0..3 {
    first.press("right")
    second.press("right")
  }

  expect career_figures(first, ["Career mouthfuls"]) == ["6"]
}

test "a career that was saved before there was a farmer keeps all that it has" {
  tab = open_tab("/")
  counts = `"mouthfuls":40,"rows_fallen":9,"buttercups":2,"chimneys_cleared":3,"chimneys_entered":5`
  tab.store(:local, "career", `{"best_scores":{"brook":19},` + counts + `,"reviews":6}`)
  tab.reload()
  expect career_card(tab) == [
    ("Career mouthfuls", "40"),
    ("Mouthfuls per stomach", "10.00"),
    ("Roof damage, in krónur", "74,000"),
    ("Rows fallen", "9"),
    ("Buttercups", "2"),
    ("Record against chimneys", "3–5"),
    ("Times carried", "0"),
    ("Video reviews won", "6 of 6"),
    ("Chews, all clockwise", "2,440"),
    ("Regrets", "0"),
  ]
  visit_farm(tab, "final")
  rush(tab, "u")
  tab.press("f")
  tab.reload()
  expect career_figures(tab, ["Times carried", "Career mouthfuls", "Rows fallen"])
    == ["1", "40", "13"]
  tab.click("Farms")
  expect tab.texts(css(".fixture .best")) == ["19 moves"]
}

test "the game goes on when nothing can be saved" {
  tab = open_tab("/")
  tab.set_storage_full(true)
  play(tab, brook_route)
  tab.click("See the result")
  expect tab.is_visible("Gold for Sóley")
  tab.press("escape")
  expect tab.count(role(:alert)) == 1 and career_figures(tab, ["Career mouthfuls"]) == ["17"]
  tab.click("Farms")
  expect tab.texts(css(".brook .best")) == ["17 moves"]
}

test "she can still play when her saved mouthfuls have been edited to an absurd number" {
  tab = open_tab("/")
  tab.store(:local, "career", `{"mouthfuls":9000000000000000}`)
  tab.reload()
  play(tab, "r")
  expect career_figures(tab, ["Career mouthfuls"]) == ["9,000,000,000,000,001"]
}

test "a total that's too large to work out is untold, and one that fits is still given" {
  tab = open_tab("/")
  tab.store(:local, "career", `{"mouthfuls":9000000000000000}`)
  expect career_figures(tab, ["Roof damage, in krónur", "Chews, all clockwise"])
    == ["Untold", "549,000,000,000,000,000"]
}

test "with any one count saved at its limit, she can still do everything that's counted" {
  count = each(
    "mouthfuls",
    "rows_fallen",
    "buttercups",
    "chimneys_cleared",
    "chimneys_entered",
    "reviews",
    "times_carried",
  )
  tab = open_tab("/")
  tab.store(:local, "career", "\{\"{count}\":{Size.largest()}}")
  visit_farm(tab, "smokehouse")

  // She's lifted out of the chimney, and after two reviews she clears it and takes the buttercup.
  rush(tab, "urrdrrrrl")
  for key in ["f", "z", "z"] { tab.press(key) }
  play(tab, "ulld")
  expect score(tab) == ["12/19", "12", "20"]
}

test "a damaged save starts a new career" {
  tab = open_tab("/")
  tab.store(:local, "career", `{"mouthfuls":-4}`)
  tab.reload()
  play(tab, "r")
  expect career_figures(tab, ["Career mouthfuls"]) == ["1"]
}

const sentence = "Sóley's saved career can't be read, so a new one begins."

test "a career that's cut short gets a sentence until a new one is saved, and costs no farm" {
  set_time_limit(120s)
  tab = open_tab("/")
  tab.set_frame_rate(5)
  expect tab.count(css(".toast")) == 0
  build(tab)
  play_draft(tab)
  play(tab, starter_route)
  whole = tab.stored(:local, "career") else panic("her career has been saved")
  tab.store(:local, "career", whole[..whole.size / 2], is_heard: false)
  tab.reload()
  expect tab.has_text(css(".scoreboard"), "Heat 1") and tab.is_visible(sentence)
  expect kept_farms(tab) == ["Nýibær Approved", "8 moves"]
  play(tab, "r")
  wait(1m)
  expect tab.is_visible(sentence)
  tab.reload()
  expect tab.count(css(".toast")) == 0 and career_figures(tab, ["Career mouthfuls"]) == ["1"]
  tab.click("Farms")
  wait(1s)
  expect tab.count(css(".kept .gold")) == 1
}

test "whatever is saved as her career, and whenever, it's either read or said to be unreadable" {
  set_time_limit(120s)
  text = each(
    `{"mouthfuls":7}`,
    `{"mouthfuls":7,"from_a_later_release":1}`,
    `{"mouthfuls":7`,
    `{"mouthfuls":7,"reviews":-4}`,
    `{"mouthfuls":7,"best_scores":{"brook":"gold"}}`,
    "[7]",
    "null",
    "",
  )
  tab = open_tab("/")
  is_while_open = each(false, true)
  tab.store(:local, "career", text, is_heard: is_while_open)
  if not is_while_open { tab.reload() }
  wait(1m)
  is_read = career_figures(tab, ["Career mouthfuls"]) == ["7"]
  expect tab.count(css(".toast"), showing: sentence) == Int(not is_read)
  if not is_read { tab.click("Dismiss") }
  play(tab, "r")
  expect tab.count(css(".toast")) == 0
}
