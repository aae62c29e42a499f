import test_tabs { BrowserTab, becomes_true, css, open_tab, wait }
import ./rules/design { Draft }
import ./rules/link
import ./rules/plan { Plan }
import ./viewer {
  at_farm, banner, career_figures, drawn_map, ewe_place, ewe_x, heard, play, rush, score,
  visit_farm,
}

with test_tabs

// A link's farm is started only once it's approved.
fn at_built_farm(plan: Plan) -> BrowserTab {
  tab = open_tab("/#farm={link.write(Draft { name: "Lækur", weather: :noon, plan })}")
  tab.set_frame_rate(10)
  wait(1s)
  tab
}

// Presses a key, and waits for its film to end.
fn press(tab: BrowserTab, key: Str) {
  tab.press(key)
  wait(10s)
}

fn is_on(tab: BrowserTab, square: Int, lane: Int) -> Bool {
  tab.name_of(css(".scene")) == "Sóley is on square {square} of lane {lane}"
}

fn is_stuck(tab: BrowserTab) -> Bool { tab.count(css(".ewe .upended")) == 1 }

fn is_offered(tab: BrowserTab) -> Bool { tab.is_visible("Call the farmer") }

test "he lifts her out of the hay, and she stays on the bare slope until her next step" {
  tab = at_farm("final")
  play(tab, "l")
  (map, place) = (drawn_map(tab), ewe_place(tab))
  play(tab, "r")
  expect is_stuck(tab) and heard(tab).contains("into the hay")
  press(tab, "f")
  expect is_on(tab, 7, 2) and score(tab) == ["1/24", "3", "29"] and not is_stuck(tab)
  expect drawn_map(tab) == map and ewe_place(tab) == place and heard(tab).contains("The farmer")
  play(tab, "l")
  expect is_on(tab, 2, 2) and score(tab) == ["2/24", "4", "29"]
}

test "he comes once, until she starts over" {
  tab = at_farm("final")
  play(tab, "lr")
  expect is_offered(tab)
  press(tab, "f")
  play(tab, "r")
  expect is_stuck(tab) and score(tab)[1] == "4" and not is_offered(tab)
  before = tab.screen()
  press(tab, "f")
  expect tab.screen() == before and banner(tab) == ["Chances gone", "Review back to the mistake"]
  tab.press("r")
  play(tab, "lr")
  expect is_offered(tab)
}

test "a review takes back the lift, and he can be called again" {
  tab = at_farm("final")
  play(tab, "lr")
  place = ewe_place(tab)
  press(tab, "f")
  press(tab, "z")
  expect is_stuck(tab) and ewe_place(tab) == place and score(tab)[1] == "2" and is_offered(tab)
  expect banner(tab) == ["Chances gone", "Call the farmer", "Review back to the mistake"]
  press(tab, "f")
  expect is_on(tab, 7, 2) and score(tab)[1] == "3"

  // The lift that was struck out is still counted.
  names = ["Times carried", "Career mouthfuls", "Rows fallen"]
  expect career_figures(tab, names) == ["2", "1", "4"]
  tab.reload()
  expect career_figures(tab, names) == ["2", "1", "4"]
}

test "on a phone, upright or on its side, a tap gets her out of the chimney" {
  set_time_limit(120s)
  (width, height) = each((390, 844), (844, 390), (320, 568), (568, 320))
  tab = test_tabs.open_blank_tab()
  tab.add_touch_screen()
  tab.visit("/")
  tab.set_frame_rate(2)
  tab.resize(width, height)
  visit_farm(tab, "smokehouse")
  play(tab, "urrrrrdrl")
  wait(1s)
  expect heard(tab).starts_with("She's in the chimney.")
  picture = tab.bounding_box(css(".screen"))
  for box in tab.bounding_boxes(css(".banner > *")) + [tab.bounding_box("Call the farmer")] {
    expect 0.0 <= box.x and box.x + box.width <= picture.width <= F64(width)
    expect 0.0 <= box.y and box.y + box.height <= F64(height)
  }

  expect not tab.overflows_horizontally(css(".banner"))
  tab.tap("Call the farmer")
  wait(5s)
  expect is_on(tab, 7, 2) and score(tab) == ["7/19", "10", "20"]

  // The button has gone, and the keys still work.
  press(tab, "z")
  expect is_stuck(tab)
}

test "her record against chimneys is the same before the lift and after it" {
  tab = at_farm("smokehouse")
  play(tab, "urrrrrdrl")
  expect career_figures(tab, ["Record against chimneys", "Times carried"]) == ["0–1", "0"]
  tab.click("Call the farmer")

  // This second call is refused, and isn't counted.
  tab.press("f")
  expect career_figures(tab, ["Record against chimneys", "Times carried"]) == ["0–1", "1"]
}

test "two tabs each have a farmer, and add their lifts to the same career" {
  (first, second) = (at_farm("final"), at_farm("final"))
  for key in ["up", "f"] {
    first.press(key)
    second.press(key)
  }

  expect career_figures(first, ["Times carried"]) == ["2"]
}

test "he isn't offered until she's on the ram, and puts her in the lane that she stepped from" {
  tab = at_farm("rivals")
  play(tab, "rrrull")
  expect not is_offered(tab)
  press(tab, "f")
  expect score(tab)[1] == "6"
  play(tab, "d")
  expect is_stuck(tab) and heard(tab).contains("former champion") and is_offered(tab)
  press(tab, "f")
  expect is_on(tab, 5, 1) and score(tab) == ["5/23", "8", "25"]
}

test "on a built farm, he carries her out of the stream and past the buttercup" {
  tab = at_built_farm(Plan([5, 2, 2], ["....wSw.._.*w~w.w"]))
  play(tab, "rl")
  expect is_on(tab, 14, 1) and heard(tab).starts_with("She's in the stream.")
  press(tab, "f")
  expect is_on(tab, 7, 1) and score(tab) == ["1/6", "3", "8"]
  expect drawn_map(tab) == "....w...._.ww~w.w" and tab.count(css(".scene .buttercup")) == 1
}

// In Heat 3, this ends in the chimney, from a square where she could still have finished.
const sound_until_the_crash = "urrdrrrrl"

test "nobody gives up on her while the farmer could save the round, and a hint says to call him" {
  set_time_limit(120s)
  tab = at_farm("smokehouse")
  always(
    () => not heard(tab).contains("chances") and not banner(tab).has("Chances gone"),
    () => {
      play(tab, sound_until_the_crash)
      expect banner(tab) == ["Stuck", "Call the farmer", "Review back to the mistake"]

      // The hay is in front of her, but she isn't refusing it.
      words = heard(tab)
      play(tab, "lrud")
      expect heard(tab) == words and score(tab)[1] == "9"
      tab.press("h")
      expect heard(tab).ends_with("I'd call the farmer. It can be done in 13 more moves.")
      press(tab, "f")
      expect heard(tab).starts_with("The farmer.") and banner(tab).is_empty()
      tab.press("h")
      expect heard(tab).ends_with("It can be done in 12 more moves.")
      press(tab, "z")
      expect heard(tab) == words and is_offered(tab)
    },
  )
}

test "if the farm was lost before the crash, he still comes, and the mistake is the earlier move" {
  set_time_limit(120s)
  tab = at_farm("final")
  play(tab, "lr")
  expect banner(tab) == ["Chances gone", "Call the farmer", "Review back to the mistake"]
  press(tab, "f")
  expect heard(tab).starts_with("The farmer lifts her out, but her chances are gone.")
  press(tab, "b")
  expect banner(tab) == ["Decision", "3 moves struck out"] and score(tab)[1] == "0"
}

test "a review back to the mistake leaves a crash that she was lifted out of" {
  set_time_limit(120s)
  tab = at_farm("smokehouse")
  rush(tab, sound_until_the_crash)
  press(tab, "b")
  expect score(tab)[1] == "8"
  rush(tab, "l")
  tab.press("f")
  press(tab, "b")
  expect score(tab)[1] == "10"
  play(tab, "l")
  expect heard(tab).starts_with("She's in the chimney. Her chances are gone.")
  press(tab, "b")
  expect score(tab)[1] == "10" and not is_stuck(tab)
}

fn is_carried(tab: BrowserTab) -> Bool {
  tab.count(css(".farmer .sweater")) == 1 and tab.count(css(".ewe .carried")) == 1
}

test "he comes, carries her back with no speed shown, and goes, and a review runs that backward" {
  tab = at_farm("smokehouse")
  play(tab, sound_until_the_crash)
  expect tab.count(css(".farmer")) == 0 and tab.count(css(".speed-gun")) == 1

  // The chimney is at 529.5, and she stepped from 355.5.
  tab.press("f")
  wait(400ms)
  expect tab.count(css(".farmer")) == 1 and is_stuck(tab) and ewe_x(tab) == 529.5
  wait(1s)
  expect is_carried(tab) and 355.5 < ewe_x(tab) < 529.5
  expect tab.count(css(".speed-gun")) == 0 and tab.count(css(".scribbles")) == 0
  wait(2s)
  expect tab.count(css(".farmer")) == 0 and ewe_x(tab) == 355.5
  expect tab.count(css(".speed-gun")) == 0 and tab.count(css(".scribbles")) == 0
  tab.press("z")
  wait(1700ms)
  expect is_carried(tab) and banner(tab).has("Video review")
  wait(1700ms)
  expect tab.count(css(".farmer")) == 0 and is_stuck(tab) and ewe_x(tab) == 529.5
}

test "he can be called in the middle of the slide, and a step cuts his film short" {
  tab = at_farm("final")
  rush(tab, "lr")
  tab.press("f")
  wait(1500ms)
  expect is_carried(tab)
  play(tab, "l")
  expect tab.count(css(".farmer")) == 0 and is_on(tab, 2, 2) and score(tab) == ["2/24", "4", "29"]
}

test "the highlights show the crash and then the lift, and the result counts both as moves" {
  set_time_limit(120s)
  tab = at_farm("smokehouse")
  rush(tab, sound_until_the_crash)
  for key in ["f", "z", "f"] { tab.press(key) }
  play(tab, "udurllldrrul")
  expect becomes_true(20s, () => banner(tab).has("9 of 22"))
  expect heard(tab).starts_with("Move 9, in slow motion.")
  wait(2500ms)
  expect banner(tab).has("9 of 22") and is_stuck(tab) and ewe_x(tab) == 529.5
  expect becomes_true(5s, () => is_carried(tab))
  expect banner(tab).has("10 of 22") and heard(tab).contains("the farmer")
  expect tab.count(css(".speed-gun")) == 0
  expect becomes_true(5s, () => banner(tab).has("11 of 22")) and tab.count(css(".farmer")) == 0
  tab.click("Skip")

  // She ties with Móra. She falls two rows in the crash, and then one, one and three.
  expect tab.is_visible("Gold for Sóley") and tab.is_visible("2 over perfect")
  expect tab.texts(css(".figures dd")) == ["4", "7", "27.6"]
}

test "the highlights linger on a crash of one row too" {
  tab = at_built_farm(Plan([3, 2], ["..wS._C*."]))
  rush(tab, "r")
  tab.press("f")
  play(tab, "lr")
  expect becomes_true(5s, () => banner(tab).has("1 of 4"))
  wait(2500ms)
  expect banner(tab).has("1 of 4") and is_stuck(tab) and tab.count(css(".close-up")) == 1
}

test "the Rules card tells of him" {
  tab = open_tab("/")
  tab.click("Rules")
  expect tab.is_visible("When she's stuck, call the farmer.")
}
