import test_tabs { BrowserTab, css, open_tab, wait }
import ./viewer { build, kept_farms, play, play_draft, starter_route }

with test_tabs

const sentence = "Sóley's saved career can't be read, so a new one begins."

fn mouthfuls(tab: BrowserTab) -> Text {
  tab.click("Career")
  count = tab.texts(css(".figures dd"))[0]
  tab.click("Close")
  count
}

test "a career that's cut short gets a sentence until a new one is saved, and costs no farm" {
  set_time_limit(120s)
  tab = open_tab("/")
  tab.set_frame_rate(5)
  expect tab.count(css(".toast")) == 0
  build(tab)
  play_draft(tab)
  play(tab, starter_route)
  whole = tab.stored(:local, "career") else panic("her career has been saved")
  tab.store(:local, "career", whole[..whole.size / 2], is_heard: false)
  tab.reload()
  expect tab.has_text(css(".scoreboard"), "Heat 1") and tab.is_visible(sentence)
  expect kept_farms(tab) == ["Nýibær Approved", "8 moves"]
  play(tab, "r")
  wait(1m)
  expect tab.is_visible(sentence)
  tab.reload()
  expect tab.count(css(".toast")) == 0 and mouthfuls(tab) == "1"
  tab.click("Farms")
  wait(1s)
  expect tab.count(css(".kept .gold")) == 1
}
