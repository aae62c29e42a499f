import test_tabs { becomes_true, css, open_tab, wait }
import ./viewer { at_farm, banner, brook_route, drawn_map, final_route, play }

with test_tabs

test "the highlights end in the result, which leads to the next farm" {
  tab = open_tab("/")
  tab.set_frame_rate(10)
  play(tab, brook_route)
  expect becomes_true(40s, () => tab.is_visible("Gold for Sóley"))

  // She falls two rows to cross the brook, and one to cross the path.
  expect tab.texts(css(".figures dd")) == ["2", "3", "22.6"]
  tab.click("Next farm")
  expect drawn_map(tab) == "wwwww_wwwww" + "..w.w_wwwww"
}

test "wasted moves cost her a place, and the result can be closed and opened again" {
  tab = open_tab("/")

  // The first four moves go to and fro along the hay.
  play(tab, "udud" + brook_route)
  tab.click("See the result")
  expect tab.is_visible("Silver for Sóley")
  expect tab.texts(css("td b")) == ["Móra", "Sóley", "Golsa", "Surtla"]
  expect tab.texts(css("td:nth-child(3)")) == ["19", "21", "25", "37"]
  tab.press("escape")
  wait(5s)
  expect not tab.is_visible("Silver for Sóley")
  tab.click("See the result")
  tab.click("Watch again")
  expect banner(tab) == ["Highlights", "1 of 21", "Skip"]
}

test "the result waits for a dialog that was opened during the highlights" {
  tab = open_tab("/")
  tab.set_frame_rate(10)
  play(tab, brook_route)
  tab.click("Career")
  wait(40s)
  expect tab.count(css("dialog")) == 1 and not tab.is_visible("Gold for Sóley")
  tab.click("Close")
  expect tab.is_visible("Gold for Sóley")
}

test "third place is bronze and last is a rosette, and Farms has the better of them" {
  tab = open_tab("/")
  play(tab, "ud".repeat(5) + brook_route)
  tab.click("See the result")
  expect tab.is_visible("Bronze for Sóley")
  expect tab.texts(css("td b")) == ["Móra", "Golsa", "Sóley", "Surtla"]
  expect tab.texts(css("td:nth-child(3)")) == ["19", "25", "27", "37"]
  tab.click("Graze again")
  play(tab, "ud".repeat(11) + brook_route)
  tab.click("See the result")
  expect tab.is_visible("A rosette for Sóley") and tab.is_visible("22 over perfect")
  expect tab.texts(css("td b")) == ["Móra", "Golsa", "Surtla", "Sóley"]
  expect tab.texts(css("td:nth-child(3)")) == ["19", "25", "37", "39"]
  tab.press("escape")
  tab.click("Farms")
  expect tab.texts(css(".brook .best")) == ["27 moves"] and tab.count(css(".brook .bronze")) == 1
}

test "the result of the Final ends the championship, and leads to her medals" {
  set_time_limit(120s)
  tab = at_farm("final")
  play(tab, final_route)
  tab.click("See the result")
  expect tab.has_text(css(".result"), "has eaten the microphone")
  expect tab.texts(css(".result footer button")) == ["Watch again", "Graze again", "Her medals"]
  tab.click("Her medals")
  expect tab.texts(css("dialog h2")) == ["The season"]
  expect tab.texts(css(".final .best")) == ["29 moves"]
}
