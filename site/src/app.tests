import test_tabs { becomes_true, css, open_tab, wait }
import ./rules/season { Round }
import ./viewer {
  banner, brook_route, drawn_map, ewe_place, ewe_x, heard, play, rush, score, visit_farm,
}

with test_tabs

test "the first farm is drawn as its map has it" {
  tab = open_tab("/")
  expect drawn_map(tab) == "..www~www_ww." + ".wwww~www_ww."
  expect tab.count(css(".scene .buttercup")) == 1
}

test "keys and buttons both move her, and each mouthful leaves bare earth" {
  tab = open_tab("/")
  tab.click("Step right")
  play(tab, "ru")
  expect drawn_map(tab) == "...ww~www_ww." + "...ww~www_ww."
  expect score(tab) == ["3/17", "3", "17"]

  // Row 2 is at 2 × 58, and the back lane is 1.5 lanes deep. A ridge of 3 is rounded to 2.75.
  expect ewe_place(tab) == "translate(138.5 -216.0)"
}

test "a slide spares the grass that it passes, and eats only once it lands" {
  tab = open_tab("/")
  rush(tab, "rrrrl")
  wait(600ms)
  expect tab.count(css(".ewe .sliding")) == 1
  expect drawn_map(tab).ends_with(".....~www_ww.")
  wait(1s)
  expect drawn_map(tab).ends_with(".....~w.w_ww.")
  expect ewe_place(tab) == "translate(413.5 -112.0)"
}

test "a refused step and a held key cost no moves" {
  tab = open_tab("/")
  play(tab, "ld")
  tab.key_down("right")
  tab.key_repeat("right")
  wait(1s)
  expect score(tab) == ["1/17", "1", "17"]
}

test "starting over in the middle of a slide puts everything back" {
  tab = open_tab("/")
  (map, place) = (drawn_map(tab), ewe_place(tab))
  rush(tab, "rrrrl")
  wait(500ms)
  tab.click("Start over")
  wait(2s)
  expect drawn_map(tab) == map and ewe_place(tab) == place
  expect score(tab) == ["0/17", "0", "17"]
}

test "a click on a marked square steps there" {
  tab = open_tab("/")
  expect tab.count(css(".choice")) == 2
  tab.click(css(".choice.right"))
  tab.click(css(".choice.right"))
  wait(1s)
  expect score(tab) == ["2/17", "2", "17"]
}

test "the ring of a forecast is where she then lands" {
  tab = open_tab("/")
  play(tab, "rrrr")
  ring = css(".forecast circle")
  expect tab.attribute(ring, "cx") == "413.5" and tab.attribute(ring, "cy") == "-112"
  play(tab, "l")
  expect ewe_place(tab) == "translate(413.5 -112.0)"
}

test "a big slide gets a speed and scribbles until the next move, and a small one gets neither" {
  tab = open_tab("/")
  play(tab, "rrrrl")
  expect tab.texts(css(".speed-gun b")) == ["22.6"]
  expect tab.texts(css(".scribbles text")) == ["2 down", "2 up!"]
  expect (tab.attribute(css(".scribbles .shaft"), "d") else "").starts_with("M 182.5 -124.0 ")
  play(tab, "lud")
  expect tab.name_of(css(".scene")) == "Sóley is on square 5 of lane 2"
  expect tab.count(css(".speed-gun")) == 0 and tab.count(css(".scribbles")) == 0
}

test "the commentators weigh a bite, and hold their breath until a slide has ended" {
  tab = open_tab("/")
  expect heard(tab).starts_with("Good morning.")
  play(tab, "r")
  expect heard(tab) == "A thoughtful mouthful. 49 grams. / And look what it leaves. Slick as a cod."
  rush(tab, "rrrl")
  expect heard(tab) == "She's away… / …"
  wait(2s)
  expect heard(tab).starts_with("2 rows down, 2 rows up, and 22.6 through the valley.")
}

test "they explain a refused step, and then get back to the grazing" {
  tab = open_tab("/")
  play(tab, "rrrr")
  play(tab, "r")
  expect heard(tab).starts_with("She won't put a hoof in that stream.")
  play(tab, "u")
  expect heard(tab).contains("grams")
}

test "they say that her chances are gone at the move that ends them, and not before" {
  tab = open_tab("/")
  always(() => not heard(tab).contains("chances"), () => play(tab, "rr"))
  play(tab, "l")
  expect heard(tab).contains("With that, her chances are gone.")
  play(tab, "r")
  expect heard(tab).contains("Her chances are gone, but she carries on.")
}

test "a video review runs her backward along the slide, and gives the grass back" {
  tab = open_tab("/")
  play(tab, "rrrr")
  (map, place) = (drawn_map(tab), ewe_place(tab))
  play(tab, "l")
  tab.click("Undo: video review")
  expect banner(tab) == ["Video review", "Silence, please"] and ewe_x(tab) == 413.5

  // The slide began at 181.5, and the valley is at 297.5.
  wait(1300ms)
  expect 297.5 < ewe_x(tab) < 413.5
  wait(600ms)
  expect 181.5 < ewe_x(tab) < 297.5
  wait(1s)
  expect banner(tab) == ["Decision", "No slide"]
  expect drawn_map(tab) == map and ewe_place(tab) == place and score(tab) == ["4/17", "4", "17"]
}

test "moves and reviews that cut each other short all count" {
  tab = open_tab("/")
  tab.press("z")
  rush(tab, "rrrrl")
  for _ in 0..3 { tab.press("z") }
  play(tab, "u")
  wait(3s)
  expect drawn_map(tab) == "...ww~www_ww." + "...ww~www_ww."
  expect score(tab) == ["3/17", "3", "17"] and banner(tab).is_empty()
}

test "a review that doesn't reach the mistake gives no false hope, and one that does restores it" {
  tab = open_tab("/")
  play(tab, "rrlrr")
  tab.press("z")
  wait(3s)
  expect heard(tab).contains("chances are gone") and banner(tab).has("Chances gone")
  tab.click("Review back to the mistake")
  wait(3s)
  expect banner(tab) == ["Decision", "2 moves struck out"]
  expect heard(tab).contains("she can still eat the lot") and score(tab) == ["2/17", "2", "17"]
}

test "the highlights replay the moves that stood, in order, and none that was struck out" {
  tab = open_tab("/")
  tab.set_frame_rate(20)
  rush(tab, "u")
  tab.press("z")
  var played = List<Text?>()
  for letter in brook_route.chars {
    play(tab, "{letter}")
    played.push(ewe_place(tab))
  }

  expect banner(tab).has("Grazed clean") and tab.is_disabled("Undo: video review")
  for index, place in played {
    // Every move of this route is a mouthful, so the score says when she has arrived.
    expect becomes_true(5s, () => score(tab)[0] == "{index + 1}/17")
    expect banner(tab).has("{index + 1} of 17") and ewe_place(tab) == place
  }
}

test "starting over during the highlights stops them" {
  tab = open_tab("/")
  play(tab, brook_route)
  wait(3s)
  expect banner(tab).has("Highlights")
  tab.press("r")
  wait(30s)
  expect banner(tab).is_empty() and score(tab) == ["0/17", "0", "17"]
}

test "on a phone, the page fits and the camera keeps her in view" {
  tab = open_tab("/")
  tab.resize(390, 800)
  play(tab, "rrrrlrrrr")
  ewe = tab.bounding_box(css(".ewe"))
  expect 0.0 < ewe.x and ewe.x + ewe.width < 390.0
  expect not tab.overflows_horizontally(css("html"))
  tab.click("Wide shot")
  expect tab.bounding_box(css(".scene")).width <= 390.0
}

test "the highlights end in the result, which leads to the next farm" {
  tab = open_tab("/")
  tab.set_frame_rate(10)
  play(tab, brook_route)
  expect becomes_true(40s, () => tab.is_visible("Gold for Sóley"))

  // She falls two rows to cross the brook, and one to cross the path.
  expect tab.texts(css(".figures dd")) == ["2", "3", "22.6"]
  tab.click("Next farm")
  expect drawn_map(tab) == "wwwww_wwwww" + "..w.w_wwwww"
}

test "wasted moves cost her a place, and the result can be closed and opened again" {
  tab = open_tab("/")

  // The first four moves go to and fro along the hay.
  play(tab, "udud" + brook_route)
  tab.click("See the result")
  expect tab.is_visible("Silver for Sóley")
  expect tab.texts(css("td b")) == ["Móra", "Sóley", "Golsa", "Surtla"]
  expect tab.texts(css("td:nth-child(3)")) == ["19", "21", "25", "37"]
  tab.press("escape")
  wait(5s)
  expect not tab.is_visible("Silver for Sóley")
  tab.click("See the result")
  tab.click("Watch again")
  expect banner(tab) == ["Highlights", "1 of 21", "Skip"]
}

test "every farm can be chosen and grazed clean from the keyboard" {
  round = Round.all[each(0..Round.all.size)]
  tab = open_tab("/")
  tab.set_frame_rate(5)
  visit_farm(tab, round.name)
  for direction in round.new_attempt().best_route { tab.press(direction.name) }
  wait(2500ms)
  tab.click("See the result")
  expect tab.is_visible("A perfect round")
  expect tab.is_visible(if round == :final { "Her medals" } else { "Next farm" })
}

test "her best score survives a reload and a worse round, and play resumes at the next farm" {
  tab = open_tab("/")
  rush(tab, "ud" + brook_route)
  tab.reload()
  expect tab.has_text(css(".scoreboard"), "Heat 2")
  visit_farm(tab, "brook")
  play(tab, "udud" + brook_route)
  tab.click("Farms")
  expect tab.texts(css(".fixture .best")) == ["19 moves"] and tab.count(css(".fixture .gold")) == 1
}

test "her career counts what she did, even what was struck out" {
  tab = open_tab("/")
  visit_farm(tab, "smokehouse")

  // She eats the front lane down to the stream, and turns back: a drop of two, into the chimney.
  play(tab, "urrdrrrrl")
  expect heard(tab).starts_with("She's in the chimney.") and tab.count(css(".upended")) == 1
  tab.press("z")
  tab.click("Career")
  expect tab.texts(css(".figures dd"))
    == ["8", "2.00", "14,800", "2", "0", "0–1", "1 of 1", "488", "0"]
}

test "two tabs add to the same career" {
  (first, second) = (open_tab("/"), open_tab("/"))
  for _ in 0..3 {
    first.press("right")
    second.press("right")
  }

  first.click("Career")
  expect first.texts(css(".figures dd"))[0] == "6"
}

test "a damaged save starts a new career" {
  tab = open_tab("/")
  tab.store(:local, "career", `{"mouthfuls":-4}`)
  tab.reload()
  play(tab, "r")
  tab.click("Career")
  expect tab.texts(css(".figures dd"))[0] == "1"
}

test "doing as Þórdís says finishes the farm, in as many moves as she promises" {
  tab = open_tab("/")
  rush(tab, "ud")
  for moves_left in reverse 1..=17 {
    tab.click("Hint: ask Þórdís")
    expect heard(tab).contains("in {moves_left} more move") and tab.count(css(".scribbles")) == 1
    way = ["left", "right", "up", "down"].first_where(word => heard(tab).contains("step {word}."))
    tab.press(way else panic("she named no direction"))
  }

  wait(1s)
  expect score(tab) == ["17/17", "19", "17"] and tab.is_disabled("Hint: ask Þórdís")
}

test "keys don't move her while the rules are open" {
  tab = open_tab("/")
  tab.click("Rules")
  expect tab.is_visible("Eat every green square.")
  rush(tab, "rr")
  tab.click("Close")
  play(tab, "r")
  expect score(tab) == ["1/17", "1", "17"]
}

test "choosing the farm that she is on keeps her moves" {
  tab = open_tab("/")
  play(tab, "rr")
  visit_farm(tab, "brook")
  expect score(tab) == ["2/17", "2", "17"]
}

test "a forecast warns of a landing in a chimney, but not of one that clears it" {
  tab = open_tab("/")
  visit_farm(tab, "smokehouse")
  play(tab, "urrdrrrr")
  expect tab.count(css(".forecast.left.crash")) == 1
  play(tab, "ull")
  expect tab.count(css(".forecast.down")) == 1 and tab.count(css(".forecast.down.crash")) == 0
  play(tab, "d")
  expect tab.texts(css(".speed-gun b")) == ["27.6"] and tab.count(css(".scene .buttercup")) == 0
}

test "the ticker says what's on air, and quotes her real statistics" {
  tab = open_tab("/")
  play(tab, "rrrru")
  expect tab.texts(css(".ticker > *")) == ["Live", "No. 1 Sóley", "Career mouthfuls: 5"]
  tab.press("z")
  expect tab.texts(css(".ticker b")) == ["Review"]
}
