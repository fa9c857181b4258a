// Choosing a bead or a line, and reading its forecast, on screens of all sizes.
import test_tabs { BrowserTab, css }

import ./player { open_on_screen }

with test_tabs

fn caption(tab: BrowserTab) -> List<Text> { tab.texts(css(".caption p")) }

test "a tap on a first bead gives its forecast, and one on a picture opens its history" {
  set_time_limit(120s)
  (width, height) = each((390, 844), (320, 568))
  tab = open_on_screen("/?evening=monday&room=1", width, height, has_touch: true)
  tab.tap(css("#bead-2"))
  expect caption(tab) == [
    "Cozy: Wool spun into yarn",
    "4 rewinds would undo 13 events, mending 2 accidents and losing the supper, the knitting and the shoelaces.",
  ]

  tab.tap(css("#shelf-boots .figure"))
  expect tab.texts(css(".histories h3")) == ["Boots, once a piece of hide"]
}
