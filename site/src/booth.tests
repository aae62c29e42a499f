import random
import test_tabs { BrowserTab, css, open_tab, wait }
import ./rules/attempt { Attempt }
import ./rules/moves { Direction }
import ./rules/season { Round }
import ./viewer { Press, apply_key, at_farm, banner, heard, play, rush, score }

with test_tabs

test "the commentators weigh a bite, and hold their breath until a slide has ended" {
  tab = open_tab("/")
  expect heard(tab).starts_with("Good morning.")
  play(tab, "r")
  expect heard(tab) == "A thoughtful mouthful. 49 grams. / And look what it leaves. Slick as a cod."
  rush(tab, "rrrl")
  expect heard(tab) == "She's away… / …"
  wait(2s)
  expect heard(tab).starts_with("2 rows down, 2 rows up, and 22.6 through the valley.")
}

test "they explain a refused step, and then get back to the grazing" {
  tab = open_tab("/")
  play(tab, "rrrr")
  play(tab, "r")
  expect heard(tab).starts_with("She won't put a hoof in that stream.")
  play(tab, "u")
  expect heard(tab).contains("grams")
}

test "they say that her chances are gone at the move that ends them, and not before" {
  tab = open_tab("/")
  always(() => not heard(tab).contains("chances"), () => play(tab, "rr"))
  play(tab, "l")
  expect heard(tab).contains("With that, her chances are gone.")
  play(tab, "r")
  expect heard(tab).contains("Her chances are gone, but she carries on.")
}

test "doing as Þórdís says finishes the farm, in as many moves as she promises" {
  tab = open_tab("/")
  rush(tab, "ud")
  for moves_left in reverse 1..=17 {
    tab.click("Hint: ask Þórdís")
    expect heard(tab).contains("in {moves_left} more move") and tab.count(css(".scribbles")) == 1
    way = ["left", "right", "up", "down"].first_where(word => heard(tab).contains("step {word}."))
    tab.press(way else panic("she named no direction"))
  }

  wait(1s)
  expect score(tab) == ["17/17", "19", "17"] and tab.is_disabled("Hint: ask Þórdís")
}

// Whether what's being said, and the banner, are true of this attempt.
fn is_truthful(tab: BrowserTab, model: Attempt) -> Bool {
  words = heard(tab)
  route = model.route() else {
    is_in_suspense = words.ends_with(" / …") or words.starts_with("We're going upstairs")
    return is_in_suspense or words.contains("chances are gone")
  }

  if words.contains("chances") or banner(tab).has("Chances gone") { return false }
  if words.contains("I'd step") {
    return route.first() is some(:step(way))
      and words.contains("step {way.name}. It can be done in {route.size} more")
  }

  if words.contains("I'd call the farmer") {
    return route.first() == :call_farmer and words.contains("It can be done in {route.size} more")
  }

  if words.contains("calls the farmer") or words.contains("could still save") {
    return route.first() == :call_farmer
  }

  if words.contains("can still eat the lot") { return not route.is_empty() }
  route.is_empty() or not (words.contains("roof is clean") or words.contains("that meal again"))
}

// Presses a key for both the page and the model, and listens at every frame of the pause.
fn press_and_listen(tab: BrowserTab, edit model: Attempt, key: Str, pause: Duration) {
  tab.press(key)
  apply_key(edit model, key)
  always(() => is_truthful(tab, model), () => wait(pause))
}

// Getting her partway round a big farm is slow, so there are a few long sessions with fixed seeds.
test "on every farm, however the keys are timed, nothing false is said for even a frame" {
  set_time_limit(240s)
  round = Round.all[each(0..Round.all.size)]
  percent_done = each(0, 40, 80, 100)
  var rng = random.new(1000 * Int(round) + percent_done)
  tab = at_farm(round.name, frame_rate: 5)
  var model = round.new_attempt()
  route = copy model.best_route
  for way in route[..route.size * percent_done / 100] {
    press_and_listen(tab, edit model, way.name, 0s)
  }

  for _ in 0..25 {
    key = Press.all[rng.below(Press.all.size)]
    press_and_listen(tab, edit model, key.name, 1ms * rng.below(1000))
  }

  always(() => is_truthful(tab, model), () => wait(10s))
  expect heard(tab).contains("chances are gone") == model.is_lost()
  expect banner(tab).has("Chances gone") == model.is_lost()
}

fn would_lose(take model: Attempt, way: Direction) -> Bool {
  model.play(way) is not none and model.is_lost()
}

fn would_crash(take model: Attempt, way: Direction) -> Bool {
  model.play(way) is not none and model.is_stuck()
}

test "on every farm, they're truthful through hints, refusals, mistakes, reviews and highlights" {
  set_time_limit(240s)
  round = Round.all[each(0..Round.all.size)]
  tab = at_farm(round.name, frame_rate: 4)
  var model = round.new_attempt(), refusals = 0, mistakes = 0, crashes = 0
  for best in copy model.best_route {
    for way in Direction.all {
      if moves.step(model.farm, model.position(), way) is none {
        press_and_listen(tab, edit model, way.name, 0s)
        refusals += 1
      } else if crashes < 2 and would_crash(model, way) {
        // She's lifted out, crashes again with nobody left to call, and has it all struck out.
        for key in [way.name, "h", "f", way.name] { press_and_listen(tab, edit model, key, 3s) }
        expect heard(tab).contains("chances are gone") and banner(tab).has("Chances gone")
        for key in ["b", "z", "z"] { press_and_listen(tab, edit model, key, 5s) }
        expect heard(tab).contains("can still eat the lot")
        crashes += 1
      } else if mistakes < 3 and would_lose(model, way) {
        press_and_listen(tab, edit model, way.name, 3s)
        expect heard(tab).contains("chances are gone") and banner(tab).has("Chances gone")
        press_and_listen(tab, edit model, "h", 0s)
        press_and_listen(tab, edit model, if mistakes == 0 { "b" } else { "z" }, 5s)
        expect heard(tab).contains("can still eat the lot")
        mistakes += 1
      }
    }

    press_and_listen(tab, edit model, "h", 0s)
    expect heard(tab).contains("I'd step")
    press_and_listen(tab, edit model, best.name, 3s)
  }

  expect refusals > 0 and mistakes > 0 and heard(tab).contains("roof is clean")
  always(() => is_truthful(tab, model), () => wait(90s))
  expect tab.is_visible("Gold for Sóley")
}

test "they weigh the bite that ends a slide" {
  tab = open_tab("/")
  play(tab, "rrrrl")
  expect score(tab)[0] == "5/17" and heard(tab).contains("45 grams")
}
