import test_tabs { BoundingBox, BrowserTab, becomes_true, css, open_tab, wait }
import ./rules/feats
import ./rules/season { Round }
import ./viewer {
  at_farm, banner, drawn_map, ewe_place, final_route, heard, play, score, visit_farm,
}

with test_tabs

test "the first farm is drawn as its map has it" {
  tab = open_tab("/")
  expect drawn_map(tab) == "..www~www_ww." + ".wwww~www_ww."
  expect tab.count(css(".scene .buttercup")) == 1
}

test "a click on a marked square steps there" {
  tab = open_tab("/")
  expect tab.count(css(".choice")) == 2
  tab.click(css(".choice.right"))
  tab.click(css(".choice.right"))
  wait(1s)
  expect score(tab) == ["2/17", "2", "17"]
}

test "the ring of a forecast is where she then lands" {
  tab = open_tab("/")
  play(tab, "rrrr")
  ring = css(".forecast circle")
  expect tab.attribute(ring, "cx") == "413.5" and tab.attribute(ring, "cy") == "-112"
  play(tab, "l")
  expect ewe_place(tab) == "translate(413.5 -112.0)"
}

test "a big slide gets a speed and scribbles until the next move, and a small one gets neither" {
  tab = open_tab("/")
  play(tab, "rrrrl")
  expect tab.texts(css(".speed-gun b")) == ["22.6"]
  expect tab.texts(css(".scribbles text")) == ["2 down", "2 up!"]
  expect (tab.attribute(css(".scribbles .shaft"), "d") else "").starts_with("M 182.5 -124.0 ")
  play(tab, "lud")
  expect tab.name_of(css(".scene")) == "Sóley is on square 5 of lane 2"
  expect tab.count(css(".speed-gun")) == 0 and tab.count(css(".scribbles")) == 0
}

test "on a phone, the page fits and the camera keeps her in view" {
  tab = open_tab("/")
  tab.resize(390, 800)
  play(tab, "rrrrlrrrr")
  ewe = tab.bounding_box(css(".ewe"))
  expect 0.0 < ewe.x and ewe.x + ewe.width < 390.0
  expect not tab.overflows_horizontally(css("html"))
  tab.click("Wide shot")
  expect tab.bounding_box(css(".scene")).width <= 390.0
}

test "a forecast warns of a landing in a chimney, but not of one that clears it" {
  tab = open_tab("/")
  visit_farm(tab, "smokehouse")
  play(tab, "urrdrrrr")
  expect tab.count(css(".forecast.left.crash")) == 1
  play(tab, "ull")
  expect tab.count(css(".forecast.down")) == 1 and tab.count(css(".forecast.down.crash")) == 0
  play(tab, "d")
  expect tab.texts(css(".speed-gun b")) == ["27.6"] and tab.count(css(".scene .buttercup")) == 0
}

test "the buttercup, the chimneys and the rows' numbers are drawn where the map has them" {
  tab = open_tab("/")
  visit_farm(tab, "smokehouse")
  expect tab.count(css(`[transform="translate(587.5 -160.0)"] > .buttercup`)) == 1
  expect tab.count(css(`[transform="translate(602.5 -216.0)"] > .chimney`)) == 1
  expect tab.count(css(`[transform="translate(529.5 -124.0)"] > .chimney`)) == 1

  // These are one, two and three rows to the left of the first ridge.
  expect [-58, -116, -174].flat_map(x => tab.texts(css(".paint-0 .height[x=\"{x}\"]")))
    == ["3", "2", "1"]
}

test "a hint rings the square that it names" {
  tab = open_tab("/")
  play(tab, "r")
  tab.press("h")
  expect heard(tab).contains("I'd step right.")

  // The ridge is at (123.5, -160), and the pen starts 21 to the right of it.
  expect (tab.attribute(css(".scribbles path"), "d") else "").starts_with("M 144.5 -160.0 ")
}

fn is_inside(inner: BoundingBox, outer: BoundingBox) -> Bool {
  outer.x <= inner.x <= outer.x + outer.width - inner.width
    and outer.y <= inner.y <= outer.y + outer.height - inner.height
}

fn is_in_shot(tab: BrowserTab) -> Bool {
  is_inside(tab.bounding_box(css(".ewe")), tab.bounding_box(css(".screen")))
}

test "on a phone, the review of a long slide begins with her in the picture" {
  set_time_limit(120s)
  tab = at_farm("final", frame_rate: 2, window: (390, 664))
  play(tab, "u")
  tab.press("z")
  wait(1s)
  expect is_in_shot(tab)
}

test "on an upright tablet, the close-up of a big slide has her in the picture" {
  set_time_limit(120s)
  tab = at_farm("final", frame_rate: 2, window: (768, 1024))
  play(tab, final_route)
  expect becomes_true(20s, () => banner(tab).has("5 of 29"))
  wait(2s)
  expect is_in_shot(tab)
}

// A small phone, a phone on its side, an upright tablet and a laptop.
const windows = [(320, 568), (844, 390), (768, 1024), (1366, 650)]

// Looks at the picture for as long as the banner has this heading.
fn expect_in_shot_during(tab: BrowserTab, heading: Str) {
  expect banner(tab).has(heading)
  while banner(tab).has(heading) {
    expect is_in_shot(tab)
    wait(500ms)
  }
}

// The Final is the widest and tallest farm, and has the longest slides both ways.
test "in any window, she stays in the picture through play, reviews and the highlights" {
  set_time_limit(10m)
  (width, height) = windows[each(0..windows.size)]
  tab = at_farm("final", frame_rate: 2, window: (width, height))
  for mistake in ["u", "ludd"] {
    play(tab, mistake)
    tab.press("b")
    expect_in_shot_during(tab, "Video review")
  }

  for direction in Round.final.new_attempt().best_route {
    tab.press(direction.name)
    wait(500ms)
    expect is_in_shot(tab)
  }

  wait(1s)
  expect_in_shot_during(tab, "Grazed clean")
  expect_in_shot_during(tab, "Highlights")
}

test "in any window, she stays in the picture while she's carried, and no caption covers a square" {
  set_time_limit(5m)
  (width, height) = windows[each(0..windows.size)]
  tab = at_farm("final", frame_rate: 2, window: (width, height))
  play(tab, "lr")
  wait(1s)
  expect banner(tab).has("Call the farmer") and covered_squares(tab) == []
  tab.press("f")
  expect tab.count(css(".farmer")) == 1
  while tab.count(css(".farmer")) == 1 {
    expect is_in_shot(tab)
    wait(500ms)
  }

  tab.press("z")
  expect_in_shot_during(tab, "Video review")
}

test "on a phone, the scoreboard doesn't hide her on the highest ridge" {
  set_time_limit(120s)
  tab = at_farm("final", frame_rate: 2, window: (390, 664))
  play(tab, "ru")
  expect not tab.bounding_box(css(".ewe")).overlaps(tab.bounding_box(css(".scoreboard")))
}

test "on a small phone, the pad and the perfect score aren't cut off" {
  set_time_limit(120s)
  tab = at_farm("brook", frame_rate: 2, window: (320, 568))
  expect is_inside(tab.bounding_box("Step right"), tab.bounding_box(css("main")))
  expect is_inside(
    tab.bounding_boxes(css(".scoreboard dd"))[2],
    tab.bounding_box(css(".scoreboard")),
  )
}

// The numbers of the squares that are under a caption or a button.
fn covered_squares(tab: BrowserTab) -> List<Int> {
  captions = tab.bounding_boxes(css(".screen > :not(svg)"))
  var covered = List<Int>()
  for number, square in tab.bounding_boxes(css(".scene .ground")) {
    if captions.any(caption => caption.overlaps(square)) { covered.push(number) }
  }

  covered
}

fn all_fit(tab: BrowserTab, parts: Str, whole: Str) -> Bool {
  outer = tab.bounding_box(css(whole))
  tab.bounding_boxes(css(parts)).all(part => is_inside(part, outer))
}

test "on every farm and in any window, no square is covered and no figure or button is cut off" {
  set_time_limit(5m)
  round = Round.all[each(0..Round.all.size)]
  tab = at_farm(round.name, frame_rate: 2, window: (320, 568))

  // The speed gun is on after a big slide, and the banner is at the finish.
  var run = round.new_attempt(), has_seen_speed = false
  for direction in copy run.best_route {
    tab.press(direction.name)
    move = run.play(direction) else panic("a best route has no refused step")
    if not run.is_won() and (has_seen_speed or not feats.is_big_slide(move)) { continue }
    has_seen_speed = true
    wait(2500ms)
    expect tab.is_visible(css(if run.is_won() { ".banner" } else { ".speed-gun" }))
    for (width, height) in windows {
      tab.resize(width, height)
      expect covered_squares(tab) == []
      expect all_fit(tab, ".scoreboard dd", ".scoreboard") and all_fit(tab, "button", "main")
      if tab.is_visible("Wide shot") {
        tab.click("Wide shot")
        expect covered_squares(tab) == []
        tab.click("Wide shot")
      }
    }
  }
}

test "a slide over a low ridge and into the hay isn't marked as a climb" {
  tab = at_farm("final", frame_rate: 2, window: (1366, 650))
  play(tab, "u")
  wait(1s)
  expect tab.texts(css(".scribbles text")) == ["4 down", "4 across!"]
}

test "on every farm, a climb that's scribbled or spoken is the height at which she stands" {
  set_time_limit(120s)
  round = Round.all[each(0..Round.all.size)]
  tab = at_farm(round.name, frame_rate: 2, window: (1366, 650))
  var run = round.new_attempt()
  for direction in copy run.best_route {
    tab.press(direction.name)
    move = run.play(direction) else panic("a best route has no refused step")
    wait(3s)
    height = run.farm.row(move.to.square.row).height
    for rows in 2..=9 {
      is_climb = feats.drop_of(move) == rows and height == rows
      expect tab.texts(css(".scribbles text")).has("{rows} up!") == is_climb
      expect is_climb or not heard(tab).contains("{rows} rows up")
    }
  }
}

test "on a phone on its side, the farm, the commentary and the pad are all in view" {
  set_time_limit(120s)
  round = Round.all[each(0..Round.all.size)]
  tab = at_farm(round.name, frame_rate: 2, window: (844, 390))
  window = BoundingBox { x: 0.0, y: 0.0, width: 844.0, height: 390.0 }
  for part in tab.bounding_boxes(css(".screen, .remark, .controls button")) {
    expect is_inside(part, window)
  }

  expect not tab.bounding_box(css(".screen")).overlaps(tab.bounding_box(css(".desk")))
  expect not tab.bounding_box(css(".booth")).overlaps(tab.bounding_box(css(".controls")))
}

test "on a phone, she's in the picture with every red ring that warns her" {
  set_time_limit(5m)
  (round, width, height) =
    each((Round.final, 320, 568), (Round.final, 390, 844), (Round.smokehouse, 390, 664))
  tab = at_farm(round.name, frame_rate: 2, window: (width, height))
  var warnings = 0
  for direction in round.new_attempt().best_route {
    if tab.count(css(".crash circle")) > 0 {
      wait(2500ms)
      expect all_fit(tab, ".crash circle", ".screen") and is_in_shot(tab)
      warnings += 1
    }

    tab.press(direction.name)
  }

  expect warnings > 0
}
