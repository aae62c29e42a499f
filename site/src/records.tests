import test_tabs { css, open_tab, wait }
import ./viewer { build, career_figures, kept_farms, play, play_draft, starter_route }

with test_tabs

const sentence = "Sóley's saved career can't be read, so a new one begins."

test "a career that's cut short gets a sentence until a new one is saved, and costs no farm" {
  set_time_limit(120s)
  tab = open_tab("/")
  tab.set_frame_rate(5)
  expect tab.count(css(".toast")) == 0
  build(tab)
  play_draft(tab)
  play(tab, starter_route)
  whole = tab.stored(:local, "career") else panic("her career has been saved")
  tab.store(:local, "career", whole[..whole.size / 2], is_heard: false)
  tab.reload()
  expect tab.has_text(css(".scoreboard"), "Heat 1") and tab.is_visible(sentence)
  expect kept_farms(tab) == ["Nýibær Approved", "8 moves"]
  play(tab, "r")
  wait(1m)
  expect tab.is_visible(sentence)
  tab.reload()
  expect tab.count(css(".toast")) == 0 and career_figures(tab, ["Career mouthfuls"]) == ["1"]
  tab.click("Farms")
  wait(1s)
  expect tab.count(css(".kept .gold")) == 1
}

test "whatever is saved as her career, and whenever, it's either read or said to be unreadable" {
  set_time_limit(120s)
  text = each(
    `{"mouthfuls":7}`,
    `{"mouthfuls":7,"from_a_later_release":1}`,
    `{"mouthfuls":7`,
    `{"mouthfuls":7,"reviews":-4}`,
    `{"mouthfuls":7,"best_scores":{"brook":"gold"}}`,
    "[7]",
    "null",
    "",
  )
  tab = open_tab("/")
  is_while_open = each(false, true)
  tab.store(:local, "career", text, is_heard: is_while_open)
  if not is_while_open { tab.reload() }
  wait(1m)
  is_read = career_figures(tab, ["Career mouthfuls"]) == ["7"]
  expect tab.count(css(".toast"), showing: sentence) == Int(not is_read)
  if not is_read { tab.click("Dismiss") }
  play(tab, "r")
  expect tab.count(css(".toast")) == 0
}
