import random
import test_tabs { BrowserTab, css, open_tab, wait }
import ./viewer {
  build, gold_medals, holl_map, holl_route, kept_farms, make_holl, planned_map, play_draft,
  question, rush, spot, starter_map, starter_route, store_farms, two_builders, win,
}

with test_tabs

fn place(tab: BrowserTab) -> List<Text> { tab.texts(css(".scoreboard h2")) }

// Each kept farm's name and weather, as a new tab finds them.
fn weathers() -> List<Text> {
  tab = open_tab("/")
  var found = List<Text>()
  for farm in kept_farms(tab) {
    name = farm.cut(' ').0
    build(tab, "Edit {name}")
    found.push("{name} {tab.texts(css(".weathers [aria-pressed=true]"))[0]}")
  }

  tab.close()
  found
}

test "Play asks about a farm that another tab has rebuilt, and declining changes nothing" {
  set_time_limit(120s)
  (first, second) = two_builders()
  make_holl(first)
  win(first, holl_route)
  is_warned = second.count(css(".caution")) > 0
  play_draft(second)
  expect question(second).contains("Hóll") and not is_warned
  second.click("Go on building")
  expect planned_map(second) == [starter_map] and second.value("Name") == "Nýibær"
  second.reload()
  expect kept_farms(second) == ["Hóll Approved", "10 moves"] and gold_medals(second) == 1
}

test "accepting plays this version as a new farm, and each has its own medal" {
  set_time_limit(120s)
  (first, second) = two_builders()
  make_holl(first)
  win(first, holl_route)
  play_draft(second)
  second.click("Keep as a new farm")
  wait(1s)
  expect place(second) == ["Exhibition Nýibær"] and place(first) == ["Exhibition Hóll"]
  expect kept_farms(first) == ["Hóll Approved", "10 moves", "Nýibær Approved"]
  rush(second, starter_route)
  wait(1s)
  second.reload()
  expect kept_farms(second) == ["Hóll Approved", "10 moves", "Nýibær Approved", "8 moves"]
  expect gold_medals(second) == 2
}

test "Keep asks about a farm that another tab has renamed, and then edits the new farm" {
  set_time_limit(120s)
  (first, second) = two_builders()
  first.type("Name", "Bakki")
  first.click("Keep")
  wait(1s)
  for button in ["drizzle", "Keep"] { second.click(button) }
  expect question(second).contains("Bakki")
  second.click("Keep as a new farm")
  expect weathers() == ["Bakki morning", "Nýibær drizzle"]
  for button in ["aurora", "Keep"] { second.click(button) }
  expect question(second) == "" and weathers() == ["Bakki morning", "Nýibær aurora"]
}

test "nothing asks about a score that's made in another tab, or a farm that's deleted there" {
  set_time_limit(120s)
  (first, second) = two_builders()
  win(first, starter_route)
  second.type("Name", "Bakki")
  second.click("Keep")
  expect question(second) == ""
  expect kept_farms(second) == ["Bakki Approved", "8 moves"] and gold_medals(second) == 1
  for button in ["Farms", "Delete Bakki", "Delete it"] { first.click(button) }
  wait(1s)
  second.click("Keep")
  expect question(second) == "" and kept_farms(second) == ["Bakki Approved"]
}

test "Leave doesn't ask about a version that was saved before another tab changed it" {
  set_time_limit(120s)
  (first, second) = two_builders()
  for button in ["noon", "Keep"] { first.click(button) }
  wait(1s)
  second.click("Leave")
  expect question(second) == "" and place(second) == ["Heat 1 Lækjarbakki: Over the brook"]
}

// Twenty farms are kept, and she has pressed Play on a 21st.
fn playing_a_21st() -> BrowserTab {
  tab = open_tab("/")
  store_farms(tab, 20)
  build(tab)
  make_holl(tab)
  play_draft(tab)
  expect question(tab).contains("isn't kept") and question(tab).contains("lost when she goes")
  tab
}

test "with no room, Play asks, and declining leaves the builder as it was" {
  set_time_limit(120s)
  tab = playing_a_21st()
  tab.press("z")
  tab.click("Go on building")
  expect planned_map(tab) == holl_map and tab.value("Name") == "Hóll"
  for _ in 0..4 { tab.click("Undo") }
  expect planned_map(tab) == [starter_map] and tab.value("Name") == "Nýibær"
  make_holl(tab)
  for button in ["Farms", "Delete Old 7", "Delete it", "Close"] { tab.click(button) }
  play_draft(tab)
  expect question(tab) == "" and place(tab) == ["Exhibition Hóll"]
  expect kept_farms(tab)[19..] == ["Hóll Approved"]
}

test "with no room, accepting plays the farm unkept" {
  set_time_limit(120s)
  tab = playing_a_21st()
  tab.click("Play it unkept")
  expect place(tab) == ["Exhibition Hóll"] and tab.is_visible("Keep this farm")
  farms = kept_farms(tab)
  expect farms.size == 20 and farms.all(farm => farm.starts_with("Old"))
}

test "with no room, no answer in a builder that's out of date changes the 20" {
  set_time_limit(120s)
  (first, second) = two_builders()
  store_farms(first, 19)
  make_holl(first)
  first.click("Keep")
  before = kept_farms(first)
  expect before[19..] == ["Hóll Approved"]
  for buttons in [
    ["Keep", "Go on building"][..],
    ["Keep", "Keep as a new farm"][..],
    ["Play", "Go on building"][..],
    ["Play", "Keep as a new farm", "Go on building"][..],
  ] {
    for button in buttons { second.click(button) }
    expect question(second) == "" and planned_map(second) == [starter_map]
    expect second.value("Name") == "Nýibær" and second.is_enabled("Keep")
  }

  for button in ["Play", "Keep as a new farm", "Play it unkept"] { second.click(button) }
  expect place(second) == ["Exhibition Nýibær"] and second.is_visible("Keep this farm")
  second.reload()
  expect kept_farms(second) == before
}

type Origin = new_farm | kept_farm | deleted_elsewhere | changed_elsewhere

test "every way out of the builder keeps her changes or asks, however full the list is" {
  set_time_limit(240s)
  (first, tab) = two_builders()
  match each(Origin.all) {
    :new_farm => build(tab)
    :kept_farm => wait(1s)
    :deleted_elsewhere => for button in ["Farms", "Delete Nýibær", "Delete it", "Close"] {
      first.click(button)
    }
    :changed_elsewhere => for button in ["noon", "Keep"] { first.click(button) }
  }

  store_farms(first, each(19, 20) - kept_farms(first).size)
  first.close()
  make_holl(tab)
  ways: List<List<Text>> = [
    ["Leave"],
    ["Farms", css(".fixture.brook")],
    ["Farms", "Build a farm"],
    ["Farms", "Edit Old 1"],
    ["Farms", "Copy your Old 1"],
    ["Farms", "Play Old 1"],
    ["Play"],
  ]
  for way in ways {
    for button in way {
      wait(100ms)
      tab.click(button)
    }

    if question(tab) == "" {
      expect kept_farms(open_tab("/")).has("Hóll Approved")
      return
    }

    tab.press("escape")
    expect planned_map(tab) == holl_map and tab.value("Name") == "Hóll" and tab.is_enabled("Undo")
  }
}

type Change = nothing | name | weather | shape | square
type Deed = keep | play_and_win | delete

// Neither a back lane of earth nor a path for the stream gets in the way of the starter's route.
data Version { name: Text, weather: Text, map: List<Text> }
data ModelFarm { number: Int, version: Version, has_score: Bool = false }
data ModelBuilder { number: Int, seen: Version }

fn version_in(tab: BrowserTab) -> Version {
  Version {
    name: tab.value("Name"),
    weather: tab.texts(css(".weathers [aria-pressed=true]"))[0],
    map: planned_map(tab),
  }
}

fn alter(tab: BrowserTab, change: Change) {
  now = version_in(tab)
  match change {
    :nothing => return
    :name => tab.type("Name", if now.name == "Bakki" { "Vík" } else { "Bakki" })
    :weather => tab.click(if now.weather == "noon" { "aurora" } else { "noon" })
    :shape => tab.click(if now.map.size == 1 { "Add a lane" } else { "Remove the back lane" })
    :square => {
      tab.click(if now.map[0].has('~') { "Path" } else { "Stream" })
      tab.click(spot(6))
    }
  }
}

fn listed(index: Int, button: Str) -> Text {
  css(".kept:nth-child({index + 1}) button", text: button)
}

// Opening two tabs is slow, so there are a few long sessions with fixed seeds.
test "whatever two builders do, each replaces only the version that it has seen" {
  set_time_limit(240s)
  var rng = random.new(each(0..8))
  (first, second) = two_builders()
  starter = version_in(first)
  var farms: List<ModelFarm> = [ModelFarm { number: -1, version: starter }]
  var builders = List.filled(2, ModelBuilder { number: -1, seen: starter })
  for number in 0..16 {
    (tab, side) = if rng.chance(0.5) { (first, 0) } else { (second, 1) }
    deed = if rng.chance(0.1) { Deed.delete } else { [Deed.keep, :play_and_win][rng.below(2)] }
    theirs = builders[1 - side].number
    edit mine = builders[side]

    // Once a new farm has parted the builders, the second opens the first's farm again.
    if side == 1
        and mine.number != theirs
        and farms.find_where(farm => farm.number == theirs) is some(index) {
      has_changes = version_in(tab) != mine.seen
      build(tab, listed(index, "Edit"))
      if has_changes { tab.click("Discard") }
      mine = ModelBuilder { number: theirs, seen: farms[index].version }
    }

    found = farms.find_where(farm => farm.number == mine.number)
    alter(tab, Change.all[rng.below(Change.all.size)])
    built = version_in(tab)
    if deed == :delete {
      index = found else continue
      for button in ["Farms", listed(index, "Delete"), "Delete it", "Close"] { tab.click(button) }
      _ = farms.remove(index)
      wait(100ms)
      continue
    }

    is_behind = found is some(index) and farms[index].version != mine.seen
    if deed == :play_and_win {
      play_draft(tab)
    } else if tab.is_visible("Keep") {
      tab.click("Keep")
    }

    expect (question(tab) != "") == is_behind
    if is_behind and found is some(index) {
      expect question(tab).contains(farms[index].version.name) and tab.count(css(".caution")) == 0
      is_agreed = rng.chance(0.5)
      tab.click(if is_agreed { "Keep as a new farm" } else { "Go on building" })
      if not is_agreed {
        expect version_in(tab) == built
        continue
      }
    }

    if found is none or is_behind {
      farms.push(ModelFarm { number, version: built })
      mine.number = number
    }

    index = farms.find_where(farm => farm.number == mine.number) else panic("it has been kept")
    if farms[index].version.map != built.map { farms[index].has_score = false }
    farms[index].version = built
    mine.seen = built
    if deed == :play_and_win {
      rush(tab, starter_route)
      farms[index].has_score = true
      build(tab, listed(index, "Edit"))
    }

    wait(100ms)
  }

  first.reload()
  for index, farm in farms {
    first.click("Farms")
    wait(100ms)
    expect first.count(css(".kept")) == farms.size
    expect first.count(css(".kept:nth-child({index + 1}) .best")) == Int(farm.has_score)
    first.click(listed(index, "Edit"))
    expect version_in(first) == farm.version
  }
}
