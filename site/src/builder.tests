import test_tabs { css, open_blank_tab, open_tab, wait }
import ./viewer { build, paint, planned_map, play, score, spot, visit_farm }

with test_tabs

test "every brush paints, and the farm is drawn as it's painted" {
  tab = open_tab("/")
  build(tab)
  expect planned_map(tab) == ["Swwww~w*w"]
  paint(tab, ["*C.Rw_wwS"])
  expect planned_map(tab) == ["*C.Rw_wwS"] and tab.texts(css(".tally b")) == ["4/32"]
  drawn = ["grass", "chimney", "ram", "path", "water", "sheep", "buttercup"]
  expect drawn.map(class => tab.count(css(".plot .{class}"))) == [4, 1, 1, 1, 0, 1, 1]
  expect tab.count(css(`.plot [transform="translate(7.5 -76.0)"] > .buttercup`)) == 1
}

test "paint in the wrong place changes nothing, and gets a sentence" {
  tab = open_tab("/")
  build(tab)
  tab.click(spot(6))
  expect tab.has_text(css(".advice"), "Not there. Grass goes on a roof.")
  tab.click("Stream")
  tab.click(spot(2))
  expect tab.has_text(css(".advice"), "Not there. Stream goes in a valley.")
  expect planned_map(tab) == ["Swwww~w*w"] and tab.is_disabled("Undo")
}

test "the keys paint and undo, and don't move her" {
  tab = open_tab("/")
  play(tab, "r")
  build(tab)
  expect tab.is_focused(spot(1))
  for key in ["left", "up", "right", "right", "3", "space", "right", "7", "enter"] {
    tab.press(key)
  }

  expect planned_map(tab) == [".wCSw~w*w"] and tab.is_focused(spot(4))
  tab.press("z")
  expect planned_map(tab) == ["SwCww~w*w"]
  tab.press("ctrl+z")
  tab.click("Leave")
  expect score(tab) == ["1/17", "1", "17"]
}

test "a drag paints until the button is let go, and is undone as one" {
  tab = open_tab("/")
  build(tab)
  tab.click("Earth")
  tab.click(spot(2))
  tab.hover(spot(4))
  tab.pointer_down()
  for square in 5..=7 { tab.hover(spot(square)) }
  tab.pointer_up()
  tab.hover(spot(9))
  expect planned_map(tab) == ["S.w..~.*w"]
  tab.click("Undo")
  expect planned_map(tab) == ["S.www~w*w"]
}

test "on a phone, a tap paints and a swipe only scrolls" {
  set_time_limit(120s)
  tab = open_blank_tab()
  tab.add_touch_screen()
  tab.resize(390, 664)
  tab.visit("/")
  build(tab, "Copy Stóra-Burst")
  left = tab.bounding_box(spot(9, 3)).x
  tab.finger_down(spot(7, 3), 20.0, 32.0)
  tab.finger_move(spot(7, 3), -150.0, 32.0)
  tab.finger_up()
  expect tab.bounding_box(spot(9, 3)).x < left - 100.0 and tab.is_disabled("Undo")
  tab.tap("Ram")
  tab.tap(spot(9, 3))
  expect tab.name_of(spot(9, 3)) == "Square 9 of lane 3: Ram"
}

test "leaving with changes asks first" {
  tab = open_tab("/")
  build(tab, "Copy Tvíburstir")
  tab.click(spot(2, 2))
  visit_farm(tab, "halfpipe")
  tab.click("Go on building")
  expect planned_map(tab) == ["wwwww_ww*ww", "Sww.w_wwwww"]
  visit_farm(tab, "halfpipe")
  tab.click("Discard")
  expect score(tab) == ["0/17", "0", "17"]
}

test "the name, the weather and the shape can be changed, and each change undone" {
  tab = open_tab("/")
  build(tab)
  tab.type("Name", "Hóll 2z")
  for button in [
    "drizzle", "Raise roof 2", "Add a roof", "Add a lane", "Lower roof 1", "Remove roof 2",
  ] {
    tab.click(button)
  }

  expect planned_map(tab) == ["..._...", "Sww_..."] and tab.count(css(".plot.drizzle")) == 1
  expect tab.texts(css(".measure b")) == ["2", "2 high", "2 high"]
  for _ in 0..4 { tab.click("Undo") }
  expect planned_map(tab) == ["Swwww~w.*.w"]
  for _ in 0..2 { tab.click("Undo") }
  expect tab.count(css(".plot.morning")) == 1 and tab.value("Name") == "Hóll 2z"
  tab.click("Undo")
  expect tab.value("Name") == "Nýibær" and tab.is_disabled("Undo")
}

test "a copy of the Final is 23 squares across, so no roof can be raised" {
  tab = open_tab("/")
  build(tab, "Copy Stóra-Burst")
  expect tab.is_visible("23 squares across, of 23 at most")
  for roof in 1..=4 { expect tab.is_disabled("Raise roof {roof}") }
  expect tab.is_disabled("Add a roof") and tab.is_disabled("Add a lane")
  tab.click(spot(23, 3))
  tab.click("Lower roof 2")
  tab.click("Remove the back lane")
  expect tab.is_enabled("Raise roof 1")

  // The keys' square has stayed on the farm.
  tab.press("left")
  expect tab.is_focused(spot(20, 2))
}

test "in any window, the builder fits, and the farm holds still whatever the inspector says" {
  set_time_limit(120s)
  (width, height) = each((320, 568), (390, 664), (844, 390), (768, 1024), (1366, 650))
  tab = open_blank_tab()
  if width < 1000 { tab.add_touch_screen() }
  tab.resize(width, height)
  tab.visit("/")
  build(tab, "Copy Stóra-Burst")
  wait(1s)
  for part in tab.bounding_boxes(css(".plot, .inspector, :is(.overlay, .brushes, .deeds) button")) {
    expect part.x + part.width <= F64(width) and part.y + part.height <= F64(height)
  }

  // This is the highest square.
  tab.click(spot(9))
  expect not tab.bounding_box(spot(9)).overlaps(tab.bounding_box(css(".overlay")))
  before = tab.bounding_box(css(".plot"))
  tab.click("Chimney")
  for lane in 1..=3 { tab.click(spot(9, lane)) }
  wait(1s)
  expect tab.is_visible("Can't be grazed") and tab.bounding_box(css(".plot")) == before
  expect not tab.overflows_horizontally(css("html"))
}

test "random clicks in the builder break nothing" {
  set_time_limit(5m)
  tab = open_tab("/")
  build(tab)
  tab.click("Keep")
  tab.run_random_steps(120)
}
