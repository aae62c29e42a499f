import test_tabs { BrowserTab, css, open_tab, wait }
import ./viewer { build, build_gables, paint, planned_map, spot, verdict }

with test_tabs

// The numbers of the ringed squares, on a farm of one lane.
fn rings(tab: BrowserTab) -> List<Int> {
  ringed = List.filled_by(11, i => i + 1).filter(n => tab.name_of(spot(n)).contains("never eaten"))
  expect tab.count(css(".ring")) == ringed.size
  for number in ringed {
    expect tab.count(css(".ring[cx=\"{58 * (number - 1) + 7}.5\"]")) == 1
  }

  ringed
}

test "he approves a farm, and rings what's out of reach once it's repainted" {
  tab = open_tab("/")
  build_gables(tab, "Swwww~C*www")
  expect verdict(tab) == ["Approved", "It can be grazed clean. The perfect score is 8."]
  paint(tab, ["Swwww~wC*ww"])
  expect verdict(tab)[0] == "Can't be grazed" and rings(tab) == [7, 9, 10, 11]
}

test "he rings nothing if each square can be eaten, and Undo brings that verdict back" {
  tab = open_tab("/")
  build_gables(tab, "wwSww~C*www")
  before: List<Text> = [
    "Can't be grazed",
    "Each green square can be eaten, but not all in one meal.",
  ]
  expect verdict(tab) == before and rings(tab) == []
  paint(tab, ["wwSww~C.www"])
  expect verdict(tab) == ["Unfinished", "It has no buttercup."]
  tab.click("Undo")
  expect verdict(tab) == before and tab.count(css(".plot .buttercup")) == 1
  paint(tab, ["wwwww~C*www"])
  expect verdict(tab) == ["Unfinished", "It has no start."]
}

test "a farm that's too open isn't called impossible, and one that's too green is still drawn" {
  set_time_limit(120s)
  tab = open_tab("/")
  build(tab, "Copy Tvíburstir")
  tab.click("Add a lane")
  paint(tab, ["wwwww_ww*ww", "wwwww_wwwww", "Swwww_wwwww"])
  expect verdict(tab)
    == ["Too open to judge", "She can reach over 250,000 positions. Try less grass."]
  expect tab.count(css(".ring")) == 0
  tab.click("Add a roof")
  paint(tab, ["wwwww_ww*ww_w..", "wwwww_wwwww_www", "Swwww_wwwww_..."])
  expect verdict(tab)
    == ["Unfinished", "It has 33 green squares, counting the buttercup, and the most is 32."]
  expect tab.count(css(".plot .grass")) == 33
}

test "painting goes on while he works, and an earlier farm's verdict is never shown" {
  tab = open_tab("/")
  build_gables(tab, "Swwww~wC*ww")
  expect verdict(tab)[0] == "Can't be grazed"
  paint(tab, ["Swwww~C*www"])
  expect tab.texts(css(".stamp")) == ["Inspecting…"] and rings(tab) == []
  wait(5ms)
  paint(tab, ["wwSww~C*www"])
  expect planned_map(tab) == ["wwSww~C*www"]
  always(() => tab.texts(css(".stamp")) != ["Approved"], () => wait(1s))
  expect verdict(tab)[0] == "Can't be grazed"
}
