import test_tabs { BrowserTab, css, open_tab, wait }
import ./viewer {
  build, build_gables, drawn_map, follow, forged, gables_route, gold_medals, heard, kept_farms,
  play, play_draft, rush, score, share_draft, shown_link, starter_route, visit_farm,
}

with test_tabs

const odd_name = `Þúfa & <b>"Co"</b> #1?`

fn shared_gables(tab: BrowserTab) -> Text {
  build_gables(tab, "Swwww~C*www")
  tab.type("Name", odd_name)
  tab.click("drizzle")
  share_draft(tab)
}

test "a link starts just the farm that was shared, which is listed only once it's kept" {
  address = shared_gables(open_tab("/"))
  friend = follow(address)
  expect friend.texts(css(".scoreboard h2")) == ["Exhibition {odd_name}"]
  expect heard(friend).contains(odd_name) and friend.count(css(".screen.drizzle")) == 1
  expect drawn_map(friend) == ".wwww~.wwww" and score(friend) == ["0/8", "0", "8"]
  friend.reload()
  expect kept_farms(friend) == []
  play(friend, gables_route)
  friend.click("See the result")
  friend.click(css(".result button", text: "Keep this farm"))
  expect friend.address() == "/" and not friend.is_visible("Keep this farm")
  friend.reload()
  expect kept_farms(friend) == ["{odd_name} Approved", "8 moves"]
  friend.click("Farms")
  friend.click("Share {odd_name}")
  expect shown_link(friend) == address
}

test "keeping a link's farm doesn't replace another of the same name" {
  address = shared_gables(open_tab("/"))
  friend = follow("/")
  build_gables(friend, "Swwww~wC*ww")
  friend.type("Name", odd_name)
  friend.click("Keep")
  friend.visit(address)
  wait(1s)
  friend.click("Keep this farm")
  expect kept_farms(friend) == ["{odd_name} Can't be grazed", "{odd_name} Approved"]
}

test "a link leaves the address when she leaves its farm" {
  friend = follow(shared_gables(open_tab("/")))
  visit_farm(friend, "halfpipe")
  expect friend.address() == "/" and kept_farms(friend) == []
}

test "a bad link gets a sentence and the season, and changes nothing that's saved" {
  set_time_limit(120s)
  tab = open_tab("/")
  address = shared_gables(tab)
  play_draft(tab)
  rush(tab, gables_route)
  (farms, career) = (kept_farms(tab), tab.stored(:local, "career"))
  links: List<(Text, Text)> = [
    (address[..address.size / 2], "can't be read"),
    ("/#farm=", "can't be read"),
    ("/#farm=%E0%A4%A", "can't be read"),
    (forged("[3,3]", ["Swwww~wC*ww"]), "Can't be grazed"),
    (forged("[3,3]", ["Swwww~wC.ww"]), "It has no buttercup."),
    (forged("[3,3]", ["wwwww_ww*ww", "wwwww_wwwww", "Swwww_wwwww"]), "Too open to judge"),
    (forged("[2]", ["Sw*"]), "A farm has 2 to 4 roofs."),
  ]
  for (bad, reason) in links {
    tab.visit(bad)
    wait(1s)
    expect tab.has_text(css(".toast"), reason) and tab.has_text(css(".scoreboard"), "Heat 1")
    tab.click("Dismiss")
    expect kept_farms(tab) == farms and tab.stored(:local, "career") == career
  }
}

test "a link's farm is kept with the best of her rounds there, and not the first or the last" {
  set_time_limit(120s)
  builder = open_tab("/")
  build(builder)
  friend = follow(share_draft(builder))
  for route in ["rrrrlrlrll", starter_route, "rrrrlrlrll"] {
    friend.press("r")
    play(friend, route)
    expect score(friend) == ["7/7", "{route.size}", "8"]
  }

  friend.click("Keep this farm")
  expect kept_farms(friend) == ["Nýibær Approved", "8 moves"] and gold_medals(friend) == 1
}
