import codec
import random
import test_tabs { BrowserTab, css, open_tab, wait }
import ./viewer {
  build, build_gables, design_json, drawn_map, gables_route, heard, holl_route, kept_farms,
  make_holl, play, play_draft, rush, says_unsaved, score, verdict, visit_farm,
}

with test_tabs

const odd_name = `Þúfa & <b>"Co"</b> #1?`

// The address of the link that's shown, once it's seen to have been copied too.
fn shown_link(tab: BrowserTab) -> Text {
  shown = tab.value("Link")
  expect tab.copied() == shown
    and tab.is_visible("The link is copied.")
    and shown.starts_with("http")
  tab.click("Done")
  "/#{shown.cut('#').1 else ""}"
}

fn shared_gables(tab: BrowserTab) -> Text {
  build_gables(tab, "Swwww~C*www")
  tab.type("Name", odd_name)
  tab.click("drizzle")
  expect verdict(tab)[0] == "Approved"
  tab.click("Share")
  shown_link(tab)
}

fn follow(address: Str) -> BrowserTab {
  tab = open_tab(address, browser: "friend")
  wait(1s)
  tab
}

test "a link starts just the farm that was shared, which is listed only once it's kept" {
  address = shared_gables(open_tab("/"))
  friend = follow(address)
  expect friend.texts(css(".scoreboard h2")) == ["Exhibition {odd_name}"]
  expect heard(friend).contains(odd_name) and friend.count(css(".screen.drizzle")) == 1
  expect drawn_map(friend) == ".wwww~.wwww" and score(friend) == ["0/8", "0", "8"]
  friend.reload()
  expect kept_farms(friend) == []
  play(friend, gables_route)
  friend.click("See the result")
  friend.click(css(".result button", text: "Keep this farm"))
  expect friend.address() == "/" and not friend.is_visible("Keep this farm")
  friend.reload()
  expect kept_farms(friend) == ["{odd_name} Approved", "8 moves"]
  friend.click("Farms")
  friend.click("Share {odd_name}")
  expect shown_link(friend) == address
}

test "keeping a link's farm doesn't replace another of the same name" {
  address = shared_gables(open_tab("/"))
  friend = follow("/")
  build_gables(friend, "Swwww~wC*ww")
  friend.type("Name", odd_name)
  friend.click("Keep")
  friend.visit(address)
  wait(1s)
  friend.click("Keep this farm")
  expect kept_farms(friend) == ["{odd_name} Can't be grazed", "{odd_name} Approved"]
}

test "a link leaves the address when she leaves its farm" {
  friend = follow(shared_gables(open_tab("/")))
  visit_farm(friend, "halfpipe")
  expect friend.address() == "/" and kept_farms(friend) == []
}

fn forged(roofs: Str, lanes: [Str]) -> Text {
  "/#farm={codec.base64_url(design_json("X", roofs, lanes))}"
}

test "a bad link gets a sentence and the season, and changes nothing that's saved" {
  set_time_limit(120s)
  tab = open_tab("/")
  address = shared_gables(tab)
  play_draft(tab)
  rush(tab, gables_route)
  (farms, career) = (kept_farms(tab), tab.stored(:local, "career"))
  links: List<(Text, Text)> = [
    (address[..address.size / 2], "can't be read"),
    ("/#farm=", "can't be read"),
    ("/#farm=%E0%A4%A", "can't be read"),
    (forged("[3,3]", ["Swwww~wC*ww"]), "Can't be grazed"),
    (forged("[3,3]", ["Swwww~wC.ww"]), "It has no buttercup."),
    (forged("[3,3]", ["wwwww_ww*ww", "wwwww_wwwww", "Swwww_wwwww"]), "Too open to judge"),
    (forged("[2]", ["Sw*"]), "A farm has 2 to 4 roofs."),
  ]
  for (bad, reason) in links {
    tab.visit(bad)
    wait(1s)
    expect tab.has_text(css(".toast"), reason) and tab.has_text(css(".scoreboard"), "Heat 1")
    tab.click("Dismiss")
    expect kept_farms(tab) == farms and tab.stored(:local, "career") == career
  }
}

test "a link's farm is said to be kept only if it could be saved" {
  friend = follow(forged("[3,3]", ["Swwww~C*www"]))
  is_full = each(false, true)
  friend.set_storage_full(is_full)
  friend.click("Keep this farm")
  wait(1s)
  expect friend.is_visible("It's kept, below the season in Farms.") == not is_full
}

fn shared_holl() -> Text {
  tab = open_tab("/")
  build(tab)
  make_holl(tab)
  expect verdict(tab)[0] == "Approved"
  tab.click("Share")
  address = shown_link(tab)
  tab.close()
  address
}

test "a link stays in the address until its farm is saved, and Farms says what isn't" {
  set_time_limit(120s)
  address = shared_holl()
  friend = follow(address)
  friend.set_storage_full(true)
  friend.click("Keep this farm")
  wait(1s)
  friend.click("Dismiss")
  expect friend.address() == address and says_unsaved(friend)
  expect kept_farms(friend) == ["Hóll Approved"]
  for button in ["Farms", "Share Hóll"] { friend.click(button) }
  expect shown_link(friend) == address
  friend.click("Play Hóll")
  expect friend.address() == address
  friend.reload()
  wait(1s)
  expect friend.texts(css(".scoreboard h2")) == ["Exhibition Hóll"] and kept_farms(friend) == []
  friend.set_storage_full(false)
  friend.click("Keep this farm")
  wait(1s)
  expect friend.address() == "/" and not says_unsaved(friend)
}

test "once storage works again, Keep this farm saves the farm that failed, and only once" {
  set_time_limit(120s)
  address = shared_holl()
  friend = follow(address)
  friend.set_storage_full(true)
  friend.click("Keep this farm")
  wait(1s)
  friend.click("Dismiss")
  friend.click("Keep this farm")
  wait(1s)
  expect friend.count(css(".toast")) == 1 and friend.has_text(css(".toast"), "Trying again")
  expect friend.address() == address
  friend.set_storage_full(false)
  friend.click("Keep this farm")
  wait(1s)
  expect friend.is_visible("It's kept, below the season in Farms.") and friend.address() == "/"
  expect not friend.is_visible("Keep this farm") and not says_unsaved(friend)
  friend.reload()
  expect kept_farms(friend) == ["Hóll Approved"]
}

type Deed = keep_it | win_it | rename_it | keep_another | delete_another

// Each leaves her on the link's farm. Returns false if the page doesn't offer it just now.
fn take_step(tab: BrowserTab, deed: Deed, number: Int) -> Bool {
  (hers, others) = (".kept[aria-current=true]", ".kept[aria-current=false]")
  match deed {
    :keep_it => {
      if not tab.is_visible("Keep this farm") { return false }
      tab.click("Keep this farm")
    }
    :win_it => {
      tab.press("r")
      rush(tab, holl_route)
      tab.press("r")
    }
    :keep_another => {
      build(tab)
      for button in ["Keep", "Leave"] { tab.click(button) }
    }
    :rename_it | :delete_another => {
      tab.click("Farms")
      if tab.count(css(if deed == :rename_it { hers } else { others })) != 1 {
        tab.click("Close")
        return false
      }

      if deed == :rename_it {
        tab.click(css("{hers} button", text: "Edit"))
        tab.type("Name", "Hóll {number}")
        for button in ["Keep", "Leave"] { tab.click(button) }
      } else {
        for button in [css("{others} button", text: "Delete"), "Delete it", "Close"] {
          tab.click(button)
        }
      }
    }
  }

  true
}

test "however storage fails and recovers, nothing that a reload would lose is passed off as saved" {
  set_time_limit(240s)
  var rng = random.new(each(0..6))
  address = shared_holl()
  (friend, witness) = (follow(address), follow("/"))
  friend.set_frame_rate(5)
  for number in 0..10 {
    is_full = rng.chance(0.6)
    friend.set_storage_full(is_full)
    deed = Deed.all[rng.below(Deed.all.size)]
    if not take_step(friend, deed, number) { continue }

    // While storage is full, a deletion can be saved but other tabs don't hear of it.
    witness.reload()
    (shown, saved) = (kept_farms(friend), kept_farms(witness))
    expect friend.address()
      == if saved.any(farm => farm.starts_with("Hóll")) { "/" } else { address }
    if shown != saved {
      expect says_unsaved(friend) and not friend.has_text(css("main"), "It's kept")
    }

    if not is_full and deed != :win_it { expect shown == saved and not says_unsaved(friend) }
    expect shown.count(farm => farm.starts_with("Hóll")) <= 1
    wait(5s)
  }
}
