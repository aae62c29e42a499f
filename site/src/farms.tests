import test_tabs { BrowserTab, css, open_tab, wait }
import ./viewer {
  build, build_gables, career_figures, kept_farms, paint, planned_map, play, play_draft, question,
  saved_farm, store_farms,
}

with test_tabs

test "a farm that isn't approved is kept through a reload, and can be edited and copied" {
  tab = open_tab("/")
  expect kept_farms(tab) == []
  build_gables(tab, "Swwww~wC*ww")
  tab.click("Keep")
  tab.click("Leave")
  tab.reload()
  expect kept_farms(tab) == ["Nýibær Can't be grazed"]
  build(tab, "Edit Nýibær")
  expect planned_map(tab) == ["Swwww~wC*ww"] and tab.is_disabled("Kept")
  paint(tab, ["Swwww~wC.ww"])
  tab.click("Keep")
  build(tab, "Copy your Nýibær")
  paint(tab, ["Swwww~C*www"])
  tab.click("Keep")
  expect kept_farms(tab) == ["Nýibær Unfinished", "Nýibær Approved"]
}

test "a farm can't be kept without a name that fits" {
  tab = open_tab("/")
  build(tab)
  tab.type("Name", each("", "þ".repeat(31)))
  expect tab.is_visible("A name has 1 to 30 characters.") and tab.is_disabled("Keep")
  tab.type("Name", "þ".repeat(30))
  expect tab.is_enabled("Keep")
}

fn keep(tab: BrowserTab, name: Str) {
  build(tab)
  tab.type("Name", name)
  tab.click("Keep")
  wait(50ms)
}

test "a farm is deleted only after confirming" {
  tab = open_tab("/")
  for name in ["A", "B"] { keep(tab, name) }
  for (answer, count) in [("Cancel", 2), ("Delete it", 1)] {
    tab.click("Farms")
    tab.click("Delete A")
    tab.click(answer)
    tab.reload()
    expect kept_farms(tab).size == count and kept_farms(tab).has("B Approved")
  }
}

const old_farm = saved_farm("Old", "[3,3]", "Swwww~C*www")

test "a 21st farm is refused, even in another tab, but the 20th can still be edited" {
  set_time_limit(120s)
  first = open_tab("/")
  for number in 1..=19 { first.store_file("farms/0-{number}", old_farm.bytes) }
  second = open_tab("/")
  build(second)
  keep(first, "Twentieth")
  second.click("Keep")
  expect second.has_text(css(".toast"), "This farm isn't kept, since there are 20 already.")
  first.type("Name", "Last")
  first.click("Keep")
  expect kept_farms(second)[19..] == ["Last Approved"]

  // The farm that was refused can still be played, and have the place that's freed.
  play_draft(second)
  second.click("Play it unkept")
  play(second, "rrrrlrll")
  second.click("Farms")
  second.click("Delete Last")
  second.click("Delete it")
  second.click("Close")
  second.click("Keep this farm")
  expect kept_farms(first)[19..] == ["Nýibær Approved", "8 moves"]
}

test "two tabs that keep a farm at the same moment keep both" {
  (first, second) = (open_tab("/"), open_tab("/"))
  for tab in [first, second] { build(tab) }
  for tab in [first, second] { tab.click("Keep") }
  expect kept_farms(first).size == 2 and kept_farms(second).size == 2
}

test "a damaged farm costs neither the others nor her career" {
  tab = open_tab("/")
  play(tab, "rr")
  tab.store_file("farms/0-a", old_farm.bytes)
  (sound, broken) =
    each(("}}}", ""), ("[3,3]", "[3,9]"), ("~C", "CC"), ("noon", "hail"), ("Old", ""))
  tab.store_file("farms/0-b", old_farm.replace(sound, broken).bytes)
  tab.reload()
  keep(tab, "New")
  tab.reload()
  expect kept_farms(tab) == ["Old Approved", "New Approved"]
  tab.click("Farms")
  expect tab.count(css(".damaged")) == 1
  tab.click("Close")
  expect career_figures(tab, ["Career mouthfuls"]) == ["2"]
}

test "a saved farm that can't be grazed has no Play and no medal, whatever score is saved with it" {
  tab = open_tab("/")
  tab.store_file("farms/0", saved_farm("X", "[3,3]", "Swwww~wC*ww", best: 8).bytes)
  expect kept_farms(tab) == ["X Can't be grazed"]
  tab.click("Farms")
  expect tab.texts(css(".kept button")) == ["Edit", "Copy", "Delete"]
}

test "a damaged farm doesn't count toward the 20, and can be deleted" {
  set_time_limit(120s)
  sentence = "A saved farm is damaged"
  tab = open_tab("/")
  store_farms(tab, 19)
  tab.store_file("farms/0-cut", old_farm[..old_farm.size / 2].bytes)
  tab.reload()
  tab.click("Farms")
  expect tab.is_visible("19 of 20") and tab.has_text(css("dialog"), sentence)
  for button in ["Build a farm", "Keep", "Farms"] { tab.click(button) }
  expect tab.is_visible("20 of 20")
  tab.click(css(".damaged button"))
  expect question(tab).contains("Delete the damaged farm?")
  tab.click("Delete it")
  tab.reload()
  tab.click("Farms")
  expect tab.is_visible("20 of 20") and not tab.has_text(css("dialog"), sentence)
}
