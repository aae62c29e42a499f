// Helpers that read the page as a viewer would.
import test_tabs { BrowserTab, css }

// The squares as they're drawn, in the marks of a farm's map, lane after lane.
pub fn drawn_map(tab: BrowserTab) -> Text {
  var map = ""
  for index in 1..=tab.count(css(".screen .square")) {
    classes = tab.attribute(css(".screen .square:nth-child({index})"), "class") else ""
    marks = [("grass", "w"), ("mud", "."), ("dry", "."), ("path", "_"), ("water", "~")]
    for (class, mark) in marks {
      if classes.words().list().has(class) { map.add(mark) }
    }
  }

  map
}
