import test_tabs { BrowserTab, becomes_true, css, open_tab, wait }
import ./viewer {
  banner, build, build_gables, career_figures, final_route, gables_route, heard, kept_farms, paint,
  play, play_draft, rush, score, verdict, visit_farm,
}

with test_tabs

fn on_the_gables() -> BrowserTab {
  tab = open_tab("/")
  tab.set_frame_rate(10)
  build_gables(tab, "Swwww~C*www")
  play_draft(tab)
  tab
}

test "a built farm is played as in the season, but for a medal of its own" {
  tab = on_the_gables()
  expect heard(tab).contains("Nýibær") and score(tab) == ["0/8", "0", "8"]
  play(tab, "rrrrl")
  expect tab.texts(css(".scribbles text")) == ["2 down", "2 up!"]
  expect heard(tab).starts_with("Over the chimney.") and tab.count(css(".scene .buttercup")) == 0
  play(tab, "rrr")
  for number in 1..=8 {
    expect becomes_true(10s, () => banner(tab).has("{number} of 8"))
  }

  expect becomes_true(10s, () => tab.is_visible("Gold for Sóley"))
  expect tab.texts(css("td:nth-child(3)")) == ["8", "10", "16", "28"]
  expect tab.texts(css(".result footer button")) == ["Watch again", "Graze again", "Farms"]
  expect not tab.has_text(css(".result"), "championship")
  tab.click(css(".result .primary"))
  expect tab.count(css(".kept .gold")) == 1 and tab.count(css(".fixture :is(.best, .gold)")) == 0
  tab.click("Play Nýibær")
  expect career_figures(tab, ["Career mouthfuls"]) == ["8"]
  play(tab, "rl")
  expect heard(tab).contains("chances are gone")
  tab.press("b")
  wait(5s)
  tab.press("h")
  expect heard(tab).contains("I'd step right. It can be done in 7 more moves.")
}

test "a medal outlasts a new name or weather and an edit that's undone, but not a new square" {
  tab = on_the_gables()
  rush(tab, gables_route)
  build(tab, "Edit Nýibær")
  tab.type("Name", "Hóll")
  for button in ["aurora", "Add a lane", "Undo", "Keep"] { tab.click(button) }
  expect kept_farms(tab) == ["Hóll Approved", "8 moves"]
  paint(tab, ["Swwww~wC*ww"])
  expect tab.is_visible("Keeping or playing this change gives up her medal here.")
  tab.click("Keep")
  expect verdict(tab)[0] == "Can't be grazed" and tab.texts(css(".deeds button")) == ["Kept"]
  tab.click("Leave")
  expect tab.has_text(css(".scoreboard"), "Heat 1")
  tab.reload()
  expect kept_farms(tab) == ["Hóll Can't be grazed"]
  tab.click("Farms")
  expect tab.texts(css(".kept button")) == ["Edit", "Copy", "Delete"]
  tab.click("Edit Hóll")
  paint(tab, ["Swwww~C*www"])
  tab.click("Keep")
  expect kept_farms(tab) == ["Hóll Approved"]
}

test "on a wide open farm of 207,782 positions, the first hint is for 18 moves" {
  set_time_limit(120s)
  tab = open_tab("/")
  build(tab)
  for button in ["Lower roof 1", "Add a lane", "Add a lane"] { tab.click(button) }
  paint(tab, ["www_w*w", "www_www", "Sww_www"])
  play_draft(tab)
  tab.press("h")
  expect heard(tab).contains("in 18 more moves") and score(tab) == ["0/17", "0", "18"]
}

test "winning, editing and deleting a copy of the Final leave the Final as it was" {
  set_time_limit(120s)
  tab = open_tab("/")
  tab.set_frame_rate(5)
  tab.store(:local, "career", `{"best_scores":{"final":35}}`)
  build(tab, "Copy Stóra-Burst")
  expect verdict(tab) == ["Approved", "It can be grazed clean. The perfect score is 29."]
  play_draft(tab)
  rush(tab, final_route)
  expect kept_farms(tab) == ["Stóra-Burst Approved", "29 moves"]
  build(tab, "Edit Stóra-Burst")
  for button in ["Lower roof 2", "Keep", "Leave", "Farms", "Delete Stóra-Burst", "Delete it"] {
    tab.click(button)
  }

  expect tab.texts(css(".best")) == ["35 moves"] and tab.count(css(".final .silver")) == 1
  tab.click("Close")
  visit_farm(tab, "final")
  play(tab, final_route)
  expect score(tab) == ["24/24", "29", "29"]
}

test "the farm that she's on follows another tab's changes" {
  first = on_the_gables()
  play(first, "rr")
  second = open_tab("/")
  build(second, "Edit Nýibær")
  second.type("Name", "Hóll")
  second.click("Keep")
  wait(1s)
  expect first.has_text(css(".scoreboard"), "Hóll") and score(first) == ["2/8", "2", "8"]
  for button in each(["Add a lane", "Keep", "Leave"], ["Farms", "Delete Hóll", "Delete it"]) {
    second.click(button)
  }

  wait(1s)
  expect first.has_text(css(".scoreboard"), "Heat 1") and first.has_text(css(".toast"), "Hóll")
}
