import test_tabs { open_tab, wait }
import ./rules/season { Round }
import ./viewer { at_farm, play, rush, score, visit_farm }

with test_tabs

test "every farm can be chosen and grazed clean from the keyboard" {
  set_time_limit(120s)
  round = Round.all[each(0..Round.all.size)]
  tab = at_farm(round.name, frame_rate: 5)
  for direction in round.new_attempt().best_route { tab.press(direction.name) }
  wait(2500ms)
  tab.click("See the result")
  expect tab.is_visible("A perfect round")
  expect tab.is_visible(if round == :final { "Her medals" } else { "Next farm" })
}

test "keys don't move her while the rules are open" {
  tab = open_tab("/")
  tab.click("Rules")
  expect tab.is_visible("Eat every green square.")
  rush(tab, "rr")
  tab.click("Close")
  play(tab, "r")
  expect score(tab) == ["1/17", "1", "17"]
}

test "choosing the farm that she is on keeps her moves" {
  tab = open_tab("/")
  play(tab, "rr")
  visit_farm(tab, "brook")
  expect score(tab) == ["2/17", "2", "17"]
}
