import test_tabs { BrowserTab, css, open_tab, wait }
import ./viewer {
  build, holl_route, kept_farms, make_holl, planned_map, play_draft, question, rush, starter_map,
  starter_route,
}

with test_tabs

// The first tab keeps Nýibær, and the second opens Edit on it.
fn two_builders() -> (BrowserTab, BrowserTab) {
  (first, second) = (open_tab("/"), open_tab("/"))
  for tab in [first, second] { tab.set_frame_rate(5) }
  build(first)
  first.click("Keep")
  wait(1s)
  build(second, "Edit Nýibær")
  (first, second)
}

fn win(tab: BrowserTab, route: Str) {
  play_draft(tab)
  rush(tab, route)
  wait(1s)
}

fn place(tab: BrowserTab) -> List<Text> { tab.texts(css(".scoreboard h2")) }

fn gold_medals(tab: BrowserTab) -> Int {
  tab.click("Farms")
  wait(1s)
  count = tab.count(css(".kept .gold"))
  tab.click("Close")
  count
}

// Each kept farm's name and weather, as a new tab finds them.
fn weathers() -> List<Text> {
  tab = open_tab("/")
  var found = List<Text>()
  for farm in kept_farms(tab) {
    name = farm.cut(' ').0
    build(tab, "Edit {name}")
    found.push("{name} {tab.texts(css(".weathers [aria-pressed=true]"))[0]}")
  }

  tab.close()
  found
}

test "Play asks about a farm that another tab has rebuilt, and declining changes nothing" {
  (first, second) = two_builders()
  make_holl(first)
  win(first, holl_route)
  is_warned = second.count(css(".caution")) > 0
  play_draft(second)
  expect question(second).contains("Hóll") and not is_warned
  second.click("Go on building")
  expect planned_map(second) == [starter_map] and second.value("Name") == "Nýibær"
  second.reload()
  expect kept_farms(second) == ["Hóll Approved", "10 moves"] and gold_medals(second) == 1
}

test "accepting plays this version as a new farm, and each has its own medal" {
  (first, second) = two_builders()
  make_holl(first)
  win(first, holl_route)
  play_draft(second)
  second.click("Keep as a new farm")
  wait(1s)
  expect place(second) == ["Exhibition Nýibær"] and place(first) == ["Exhibition Hóll"]
  expect kept_farms(first) == ["Hóll Approved", "10 moves", "Nýibær Approved"]
  rush(second, starter_route)
  wait(1s)
  second.reload()
  expect kept_farms(second) == ["Hóll Approved", "10 moves", "Nýibær Approved", "8 moves"]
  expect gold_medals(second) == 2
}

test "Keep asks about a farm that another tab has renamed, and then edits the new farm" {
  (first, second) = two_builders()
  first.type("Name", "Bakki")
  first.click("Keep")
  wait(1s)
  for button in ["drizzle", "Keep"] { second.click(button) }
  expect question(second).contains("Bakki")
  second.click("Keep as a new farm")
  expect weathers() == ["Bakki morning", "Nýibær drizzle"]
  for button in ["aurora", "Keep"] { second.click(button) }
  expect question(second) == "" and weathers() == ["Bakki morning", "Nýibær aurora"]
}

test "nothing asks about a score that's made in another tab, or a farm that's deleted there" {
  (first, second) = two_builders()
  win(first, starter_route)
  second.type("Name", "Bakki")
  second.click("Keep")
  expect question(second) == ""
  expect kept_farms(second) == ["Bakki Approved", "8 moves"] and gold_medals(second) == 1
  for button in ["Farms", "Delete Bakki", "Delete it"] { first.click(button) }
  wait(1s)
  second.click("Keep")
  expect question(second) == "" and kept_farms(second) == ["Bakki Approved"]
}
