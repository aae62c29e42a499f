// What happens when a change to her farms can't be saved.
import random
import test_tabs { BrowserTab, css, open_tab, role, wait }
import ./viewer {
  build, build_gables, follow, forged, gables_route, holl_route, kept_farms, make_holl, play,
  play_draft, question, rush, score, shared_holl, shown_link, starter_route, store_farms,
  two_builders, win,
}

with test_tabs

// Whether Farms says that the latest changes aren't saved.
fn says_unsaved(tab: BrowserTab) -> Bool {
  tab.click("Farms")
  words = tab.texts(css("dialog .unsaved")).join(" ")
  tab.click("Close")
  ["aren't saved", "will go on a reload", "Share gives a link that lasts"].all(
    it => words.contains(it)
  )
}

test "a built farm can be played when nothing can be saved, and isn't said to be kept" {
  tab = open_tab("/")
  tab.set_storage_full(true)
  build_gables(tab, "Swwww~C*www")
  tab.click("Keep")
  wait(1s)
  expect tab.texts(css(".deeds button")) == ["Keep", "Share", "Play"]
  expect tab.has_text(role(:alert), "save")
  play_draft(tab)
  wait(5s)
  play(tab, gables_route)
  expect score(tab) == ["8/8", "8", "8"]
}

test "a link's farm is said to be kept only if it could be saved" {
  friend = follow(forged("[3,3]", ["Swwww~C*www"]))
  is_full = each(false, true)
  friend.set_storage_full(is_full)
  friend.click("Keep this farm")
  wait(1s)
  expect friend.is_visible("It's kept, below the season in Farms.") == not is_full
}

test "a link stays in the address until its farm is saved, and Farms says what isn't" {
  set_time_limit(120s)
  address = shared_holl()
  friend = follow(address)
  friend.set_storage_full(true)
  friend.click("Keep this farm")
  wait(1s)
  friend.click("Dismiss")
  expect friend.address() == address and says_unsaved(friend)
  expect kept_farms(friend) == ["Hóll Approved"]
  for button in ["Farms", "Share Hóll"] { friend.click(button) }
  expect shown_link(friend) == address
  friend.click("Play Hóll")
  expect friend.address() == address
  friend.reload()
  wait(1s)
  expect friend.texts(css(".scoreboard h2")) == ["Exhibition Hóll"] and kept_farms(friend) == []
  friend.set_storage_full(false)
  friend.click("Keep this farm")
  wait(1s)
  expect friend.address() == "/" and not says_unsaved(friend)
}

test "once storage works again, Keep this farm saves the farm that failed, and only once" {
  set_time_limit(120s)
  address = shared_holl()
  friend = follow(address)
  friend.set_storage_full(true)
  friend.click("Keep this farm")
  wait(1s)
  friend.click("Dismiss")
  friend.click("Keep this farm")
  wait(1s)
  expect friend.count(css(".toast")) == 1 and friend.has_text(css(".toast"), "Trying again")
  expect friend.address() == address
  friend.set_storage_full(false)
  friend.click("Keep this farm")
  wait(1s)
  expect friend.is_visible("It's kept, below the season in Farms.") and friend.address() == "/"
  expect not friend.is_visible("Keep this farm") and not says_unsaved(friend)
  friend.reload()
  expect kept_farms(friend) == ["Hóll Approved"]
}

type Deed = keep_it | win_it | rename_it | keep_another | delete_another

// Each leaves her on the link's farm. Returns false if the page doesn't offer it just now.
fn take_step(tab: BrowserTab, deed: Deed, number: Int) -> Bool {
  (hers, others) = (".kept[aria-current=true]", ".kept[aria-current=false]")
  match deed {
    :keep_it => {
      if not tab.is_visible("Keep this farm") { return false }
      tab.click("Keep this farm")
    }
    :win_it => {
      tab.press("r")
      rush(tab, holl_route)
      tab.press("r")
    }
    :keep_another => {
      build(tab)
      for button in ["Keep", "Leave"] { tab.click(button) }
    }
    :rename_it | :delete_another => {
      tab.click("Farms")
      if tab.count(css(if deed == :rename_it { hers } else { others })) != 1 {
        tab.click("Close")
        return false
      }

      if deed == :rename_it {
        tab.click(css("{hers} button", text: "Edit"))
        tab.type("Name", "Hóll {number}")
        for button in ["Keep", "Leave"] { tab.click(button) }
      } else {
        for button in [css("{others} button", text: "Delete"), "Delete it", "Close"] {
          tab.click(button)
        }
      }
    }
  }

  true
}

test "however storage fails and recovers, nothing that a reload would lose is passed off as saved" {
  set_time_limit(240s)
  var rng = random.new(each(0..6))
  address = shared_holl()
  (friend, witness) = (follow(address), follow("/"))
  friend.set_frame_rate(5)
  for number in 0..10 {
    is_full = rng.chance(0.6)
    friend.set_storage_full(is_full)
    deed = Deed.all[rng.below(Deed.all.size)]
    if not take_step(friend, deed, number) { continue }

    // While storage is full, a deletion can be saved but other tabs don't hear of it.
    witness.reload()
    (listed, reloaded) = (kept_farms(friend), kept_farms(witness))
    expect friend.address()
      == if reloaded.any(farm => farm.starts_with("Hóll")) { "/" } else { address }
    if listed != reloaded {
      expect says_unsaved(friend) and not friend.has_text(css("main"), "It's kept")
    }

    if not is_full and deed != :win_it { expect listed == reloaded and not says_unsaved(friend) }
    expect listed.count(farm => farm.starts_with("Hóll")) <= 1
    wait(5s)
  }
}

test "a Keep that failed to save doesn't later replace what another tab has kept meanwhile" {
  set_time_limit(120s)
  (first, second) = two_builders()
  second.set_storage_full(true)
  for button in ["drizzle", "Keep"] { second.click(button) }
  wait(1s)
  second.set_storage_full(false)
  make_holl(first)
  win(first, holl_route)
  second.click("Keep")
  expect question(second).contains("Hóll")
  second.click("Keep as a new farm")
  expect kept_farms(first) == ["Hóll Approved", "10 moves", "Nýibær Approved"]
}

test "a version that failed to save and then lost its place isn't dropped without asking" {
  set_time_limit(120s)
  (first, second) = two_builders()
  second.set_storage_full(true)
  for button in ["drizzle", "Keep"] { second.click(button) }
  wait(1s)
  second.set_storage_full(false)
  first.type("Name", "Bakki")
  first.click("Keep")
  store_farms(first, 19)
  wait(1m)
  for button in ["Leave", "Discard", "Keep mine"] { second.click(button) }
  expect second.count(css(".toast"), showing: "there are 20 already") == 1
  for button in ["Farms", "Delete Old 1", "Delete it", "Close", "Keep mine"] {
    second.click(button)
  }

  expect kept_farms(first)[18..] == ["Bakki Approved", "Nýibær Approved"]
  build(first, "Edit Nýibær")
  expect first.count(css(".plot.drizzle")) == 1
}

type Failed = new_name | new_shape | no_change | new_score | deletion
type Meanwhile = renamed | rebuilt_and_won | won

test "whatever failed to save, what another tab does meanwhile outlasts the next save" {
  set_time_limit(120s)
  (first, second) = two_builders()
  (failed, meanwhile) = (each(Failed.all), each(Meanwhile.all))

  // A deletion by itself would succeed, so another farm is waiting to be saved too.
  second.set_storage_full(true)
  build(second)
  second.type("Name", "Annar")
  second.click("Keep")
  build(second, "Edit Nýibær")
  match failed {
    :new_name => second.type("Name", "Vík")
    :new_shape => second.click("Add a lane")
    :no_change => play_draft(second)
    :new_score => win(second, starter_route)
    :deletion => for button in ["Farms", "Delete Nýibær", "Delete it", "Close"] {
      second.click(button)
    }
  }

  if failed is :new_name | :new_shape {
    for button in ["Keep", "Leave"] { second.click(button) }
  }

  wait(1s)
  second.set_storage_full(false)
  match meanwhile {
    :renamed => {
      first.type("Name", "Bakki")
      first.click("Keep")
    }
    :rebuilt_and_won => {
      make_holl(first)
      win(first, holl_route)
    }
    :won => win(first, starter_route)
  }

  wait(1s)
  build(second, "Edit Annar")
  for button in ["noon", "Keep"] { second.click(button) }
  wait(1s)
  first.reload()

  // A score made elsewhere doesn't stop a change, and goes only as it would have in one tab.
  expected: List<Text> = match (meanwhile, failed) {
    (:renamed, :new_score) => ["Bakki Approved", "8 moves"]
    (:renamed, _) => ["Bakki Approved"]
    (:rebuilt_and_won, _) => ["Hóll Approved", "10 moves"]
    (:won, :new_name) => ["Vík Approved", "8 moves"]
    (:won, :new_shape) => ["Nýibær Approved"]
    (:won, :deletion) => []
    (:won, _) => ["Nýibær Approved", "8 moves"]
  }

  expect kept_farms(first) == expected + ["Annar Approved"]
}

test "a saved farm needs no keeping when another fails, but its builder offers Keep to try again" {
  set_time_limit(120s)
  tab = open_tab("/")
  store_farms(tab, 1)
  tab.set_storage_full(true)
  build(tab)
  tab.click("Keep")
  wait(1s)
  tab.click("Farms")
  wait(1s)
  tab.click("Play Old 1")
  expect tab.has_text(css(".scoreboard"), "Old 1") and not tab.is_visible("Keep this farm")
  build(tab, "Edit Old 1")
  tab.set_storage_full(false)
  tab.click("Keep")
  expect tab.is_disabled("Kept") and kept_farms(open_tab("/")).size == 2
}
