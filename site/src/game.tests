import test_tabs { BrowserTab, becomes_true, css, open_tab, wait }
import ./viewer { banner, brook_route, drawn_map, ewe_place, ewe_x, heard, play, rush, score }

with test_tabs

test "starting over in the middle of a slide puts everything back" {
  tab = open_tab("/")
  (map, place) = (drawn_map(tab), ewe_place(tab))
  rush(tab, "rrrrl")
  wait(500ms)
  tab.click("Start over")
  wait(2s)
  expect drawn_map(tab) == map and ewe_place(tab) == place
  expect score(tab) == ["0/17", "0", "17"]
}

test "a video review runs her backward along the slide, and gives the grass back" {
  tab = open_tab("/")
  play(tab, "rrrr")
  (map, place) = (drawn_map(tab), ewe_place(tab))
  play(tab, "l")
  tab.click("Undo: video review")
  expect banner(tab) == ["Video review", "Silence, please"] and ewe_x(tab) == 413.5

  // The slide began at 181.5, and the valley is at 297.5.
  wait(1300ms)
  expect 297.5 < ewe_x(tab) < 413.5
  wait(600ms)
  expect 181.5 < ewe_x(tab) < 297.5
  wait(1s)
  expect banner(tab) == ["Decision", "No slide"]
  expect drawn_map(tab) == map and ewe_place(tab) == place and score(tab) == ["4/17", "4", "17"]
}

test "moves and reviews that cut each other short all count" {
  tab = open_tab("/")
  tab.press("z")
  rush(tab, "rrrrl")
  for _ in 0..3 { tab.press("z") }
  play(tab, "u")
  wait(3s)
  expect drawn_map(tab) == "...ww~www_ww." + "...ww~www_ww."
  expect score(tab) == ["3/17", "3", "17"] and banner(tab).is_empty()
}

test "a review that doesn't reach the mistake gives no false hope, and one that does restores it" {
  tab = open_tab("/")
  play(tab, "rrlrr")
  tab.press("z")
  wait(3s)
  expect heard(tab).contains("chances are gone") and banner(tab).has("Chances gone")
  tab.click("Review back to the mistake")
  wait(3s)
  expect banner(tab) == ["Decision", "2 moves struck out"]
  expect heard(tab).contains("she can still eat the lot") and score(tab) == ["2/17", "2", "17"]
}

test "the highlights replay the moves that stood, in order, and none that was struck out" {
  tab = open_tab("/")
  tab.set_frame_rate(20)
  rush(tab, "u")
  tab.press("z")
  var played = List<Text?>()
  for letter in brook_route.chars {
    play(tab, "{letter}")
    played.push(ewe_place(tab))
  }

  expect banner(tab).has("Grazed clean") and tab.is_disabled("Undo: video review")
  for index, place in played {
    // Every move of this route is a mouthful, so the score says when she has arrived.
    expect becomes_true(5s, () => score(tab)[0] == "{index + 1}/17")
    expect banner(tab).has("{index + 1} of 17") and ewe_place(tab) == place
  }
}

// Her place and the grass, in the first frame of each move of the highlights.
fn watch_to_the_end(tab: BrowserTab) -> List<(Text?, Text)> {
  var stills = List<(Text?, Text)>(), last_caption = ""
  while banner(tab) is ["Highlights", caption, _] {
    if caption != last_caption { stills.push((ewe_place(tab), drawn_map(tab))) }
    last_caption = caption
    wait(100ms)
  }

  stills
}

test "the highlights of a clumsy round have every wasted move, and do again when rewatched" {
  set_time_limit(120s)
  tab = open_tab("/")
  tab.set_frame_rate(10)
  var stills = List<(Text?, Text)>()

  // She skids twice along the hay, and later strolls over a bare ridge.
  for letter in "udrrudrrullrldrrudrul".chars {
    if stills.size == 4 {
      // These lose the farm, and are struck out.
      play(tab, "lr")
      tab.press("b")
      wait(3s)
    }

    stills.push((ewe_place(tab), drawn_map(tab)))
    play(tab, "{letter}")
  }

  expect becomes_true(5s, () => banner(tab).has("1 of 21"))
  expect watch_to_the_end(tab) == stills
  tab.click("Watch again")
  expect watch_to_the_end(tab) == stills and tab.is_visible("Silver for Sóley")
}

test "the highlights run her big slide forward in slow motion, and then scribble on it" {
  tab = open_tab("/")
  tab.set_frame_rate(10)
  play(tab, "ud" + brook_route)
  expect becomes_true(20s, () => banner(tab).has("10 of 19"))
  expect heard(tab).starts_with("Move 10, in slow motion. A drop of 2.")

  // The slide begins at 196.5, the valley is at 312.5, and she lands at 428.5.
  wait(900ms)
  expect 196.5 < ewe_x(tab) < 312.5 and tab.texts(css(".speed-gun b")) == ["22.6"]
  wait(800ms)
  expect 312.5 < ewe_x(tab) < 428.5 and tab.count(css(".scribbles")) == 0
  wait(1500ms)
  expect ewe_x(tab) == 428.5 and tab.texts(css(".scribbles text")) == ["2 down", "2 up!"]
}

test "starting over during the highlights stops them" {
  tab = open_tab("/")
  play(tab, brook_route)
  wait(3s)
  expect banner(tab).has("Highlights")
  tab.press("r")
  wait(30s)
  expect banner(tab).is_empty() and score(tab) == ["0/17", "0", "17"]
}

test "the decision of a review names the kind of move that was struck out" {
  tab = open_tab("/")
  for (letters, decision) in [("r", "No bite"), ("rrud", "No step"), ("u", "No slide")] {
    play(tab, letters)
    tab.press("z")
    wait(3s)
    expect banner(tab) == ["Decision", decision]
    tab.press("r")
  }
}
