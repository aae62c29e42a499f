import test_tabs { css, open_tab }
import ./viewer { drawn_map }

with test_tabs

test "the first farm is drawn as its map has it" {
  tab = open_tab("/")
  expect drawn_map(tab) == "..www~www_ww." + ".wwww~www_ww."
  expect tab.count(css(".scene .buttercup")) == 1
}
