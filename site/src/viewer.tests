// The page tests' helpers, which read and work the page as a viewer would.
import codec
import test_tabs { BrowserTab, css, open_tab, wait }
import ./rules/attempt { Attempt }
import ./rules/marks { Mark }
import ./rules/moves { Direction }

// The keys that the game takes.
pub type Press = left | right | up | down | f | z | b | h | r

// Does to a model attempt what this key should do to the page's.
pub fn apply_key(edit model: Attempt, key: Str) {
  if Direction.from_name(key) is some(direction) { _ = model.play(direction) }
  if key == "f" { _ = model.call_farmer() }
  if key == "z" and not model.is_won() { _ = model.take_back() }
  while key == "b" and (model.is_lost() or model.is_stuck()) { _ = model.take_back() }
  while key == "r" and not model.turns.is_empty() { _ = model.take_back() }
}

// The squares as they're drawn, in the marks of a farm's map, lane after lane.
pub fn drawn_map(tab: BrowserTab) -> Text {
  var map = ""
  for index in 1..=tab.count(css(".screen .square")) {
    classes = tab.attribute(css(".screen .square:nth-child({index})"), "class") else ""
    marks = [("grass", "w"), ("mud", "."), ("dry", "."), ("path", "_"), ("water", "~")]
    for (class, mark) in marks {
      if classes.words().list().has(class) { map.add(mark) }
    }
  }

  map
}

// Presses an arrow key for each of the letters l, r, u and d, with no pause between them.
pub fn rush(tab: BrowserTab, letters: Str) {
  for letter in letters.bytes {
    tab.press(match letter {
      'l' => "left"
      'r' => "right"
      'u' => "up"
      else => "down"
    })
  }
}

// Makes the moves, and waits for the last one to end.
pub fn play(tab: BrowserTab, letters: Str) {
  rush(tab, letters)
  wait(1900ms)
}

// The mouthfuls, the moves and the perfect score.
pub fn score(tab: BrowserTab) -> List<Text> { tab.texts(css(".scoreboard dd")) }

pub fn ewe_place(tab: BrowserTab) -> Text? { tab.attribute(css(".ewe"), "transform") }

// What the two commentators are saying.
pub fn heard(tab: BrowserTab) -> Text { tab.texts(css(".booth .words")).join(" / ") }

pub fn ewe_x(tab: BrowserTab) -> F64 {
  (x, _) = (ewe_place(tab) else "").replace("translate(", "").cut(' ')
  x.to_float() else panic("the ewe's transform has another form")
}

pub fn banner(tab: BrowserTab) -> List<Text> { tab.texts(css(".banner > *")) }

// Perfect routes for the first farm and the last.
pub const brook_route = "rrrrullrldrrudrul"
pub const final_route = "rdrlrulrullldlllullldluddruru"

pub fn visit_farm(tab: BrowserTab, name: Str) {
  tab.click("Farms")
  tab.click(css(".fixture.{name}"))
}

// Opens a tab on one of the season's farms.
pub fn at_farm(name: Str, frame_rate: Int = 10, window: (Int, Int)? = none) -> BrowserTab {
  tab = open_tab("/")
  tab.set_frame_rate(frame_rate)
  if window is some((width, height)) { tab.resize(width, height) }
  visit_farm(tab, name)
  tab
}

// The name and the figure of each row on her career card.
pub fn career_card(tab: BrowserTab) -> List<(Text, Text)> {
  tab.click("Career")
  (names, figures) = (tab.texts(css(".figures dt")), tab.texts(css(".figures dd")))
  tab.click("Close")
  List.filled_by(figures.size, row => (names[row], figures[row]))
}

pub fn career_figures(tab: BrowserTab, names: [Str]) -> List<Text> {
  card = Map.of(career_card(tab), row => row)
  names.map(name => card.get(name) else panic("her career has no such figure"))
}

// Opens the builder, by one of the buttons in Farms.
pub fn build(tab: BrowserTab, button: Str = "Build a farm") {
  tab.click("Farms")
  tab.click(button)
}

// A square in the builder. Both numbers count from 1.
pub fn spot(square: Int, lane: Int = 1) -> Text { css("#spot-{lane - 1}-{square - 1}") }

// What the builder's squares say that they hold, as a map.
pub fn planned_map(tab: BrowserTab) -> List<Text> {
  var map = List<Text>()
  while tab.count(spot(1, map.size + 1)) == 1 {
    var line = ""
    while tab.count(spot(line.size + 1, map.size + 1)) == 1 {
      name = tab.name_of(spot(line.size + 1, map.size + 1))
      mark = Mark.all.first_where(it => name.ends_with(it.label)) else panic("a square has no mark")
      line.add(mark.text())
    }

    map.push(line)
  }

  map
}

// Paints each square that isn't as this map has it.
pub fn paint(tab: BrowserTab, map: [Str]) {
  before = planned_map(tab)
  for lane, line in map {
    for row, symbol in line.bytes {
      if before[lane][row] == symbol { continue }
      tab.click(Mark.of(symbol)?.label else panic("the map has an unknown mark"))
      tab.click(spot(row + 1, lane + 1))
    }
  }
}

// Builds a farm of one lane, with two roofs that are 3 high.
pub fn build_gables(tab: BrowserTab, lane: Str) {
  build(tab)
  tab.click("Raise roof 2")
  paint(tab, [lane])
}

// Waits for the inspector, and gives his stamp and his words.
pub fn verdict(tab: BrowserTab) -> List<Text> {
  wait(50ms)
  tab.texts(css(".inspector :is(.stamp, .finding)"))
}

// Each kept farm's name, verdict and any best score.
pub fn kept_farms(tab: BrowserTab) -> List<Text> {
  tab.click("Farms")
  wait(1s)
  farms = tab.texts(css(".kept .summary > :is(span, small)"))
  tab.click("Close")
  farms
}

// Waits for the inspector, and plays the farm that's in the builder.
pub fn play_draft(tab: BrowserTab) {
  expect verdict(tab)[0] == "Approved"
  tab.click("Play")
}

// The perfect route for "Swwww~C*www".
pub const gables_route = "rrrrlrrr"

// The farm that "Build a farm" begins with, and its perfect route.
pub const starter_map = "Swwww~w*w"
pub const starter_route = "rrrrllrr"

// Makes Hóll of that farm.
pub fn make_holl(tab: BrowserTab) {
  tab.click("Add a lane")
  for square in [3, 4] { tab.click(spot(square)) }
  tab.type("Name", "Hóll")
}

pub const holl_map: List<Text> = ["..ww._...", starter_map]
pub const holl_route = "rrurdrllrr"

// The question that's being asked, or "" if there's none.
pub fn question(tab: BrowserTab) -> Text { tab.texts(css("dialog[role=alertdialog]")).join(" ") }

// A farm as a link or a save holds it. This is spelled by hand, so that a change of format shows.
fn design_json(name: Str, roofs: Str, lanes: [Str]) -> Text {
  plan = "\{\"roofs\":{roofs},\"map\":[\"{lanes.join(`","`)}\"]}"
  "\{\"name\":\"{name}\",\"weather\":\"noon\",\"plan\":{plan}}"
}

// A farm of one lane, as it's saved.
pub fn saved_farm(name: Str, roofs: Str, lane: Str, best: Int? = none) -> Text {
  saved_best = best.map(moves => "\"best\":{moves},") else ""
  "\{{saved_best}\"design\":{design_json(name, roofs, [lane])}}"
}

// Saves farms named "Old 1", "Old 2" and so on, as another tab would.
pub fn store_farms(tab: BrowserTab, count: Int) {
  for number in 1..=count {
    farm = saved_farm("Old {number}", "[2,2]", "Sw._..*")
    tab.store_file("farms/0-{number.zero_pad(2)}", farm.bytes)
  }

  wait(1s)
}

// The first tab keeps Nýibær, and the second opens Edit on it.
pub fn two_builders() -> (BrowserTab, BrowserTab) {
  (first, second) = (open_tab("/"), open_tab("/"))
  for tab in [first, second] { tab.set_frame_rate(5) }
  build(first)
  first.click("Keep")
  wait(1s)
  build(second, "Edit Nýibær")
  (first, second)
}

// Plays the farm that's in the builder, by this route.
pub fn win(tab: BrowserTab, route: Str) {
  play_draft(tab)
  rush(tab, route)
  wait(1s)
}

// The address of the link that's shown, once it's seen to have been copied too.
pub fn shown_link(tab: BrowserTab) -> Text {
  shown = tab.value("Link")
  expect tab.copied() == shown
    and tab.is_visible("The link is copied.")
    and shown.starts_with("http")
  tab.click("Done")
  "/#{shown.cut('#').1 else ""}"
}

// The address of a link to a farm named X, which may break any rule.
pub fn forged(roofs: Str, lanes: [Str]) -> Text {
  "/#farm={codec.base64_url(design_json("X", roofs, lanes))}"
}

// Opens an address in a friend's browser, which has saves of its own.
pub fn follow(address: Str) -> BrowserTab {
  tab = open_tab(address, browser: "friend")
  wait(1s)
  tab
}

// Shares the farm that's in the builder, and gives the address of its link.
pub fn share_draft(tab: BrowserTab) -> Text {
  expect verdict(tab)[0] == "Approved"
  tab.click("Share")
  shown_link(tab)
}

// The address of a link to Hóll.
pub fn shared_holl() -> Text {
  tab = open_tab("/")
  build(tab)
  make_holl(tab)
  address = share_draft(tab)
  tab.close()
  address
}

// How many of the kept farms have gold.
pub fn gold_medals(tab: BrowserTab) -> Int {
  tab.click("Farms")
  wait(1s)
  count = tab.count(css(".kept .gold"))
  tab.click("Close")
  count
}
