// The clock, and the lists of what to undo and what to spare.
import test_tabs { css, role, wait }

import ./player { open_room, rewind }

with test_tabs

test "the ledger strikes out what's mended and what's lost, and counts rewinds" {
  tab = open_room(:monday, 1)
  expect tab.texts(css("#accidents span")) == ["smashed teapot", "tangled supper"]
  expect tab.texts(css("#hearts span"))
    == ["the teapot", "the supper", "the knitting", "the shoelaces"]

  rewind(tab, "Supper", count: 2)
  expect tab.texts(css("#accidents del")) == ["tangled supper"]
  expect tab.texts(css("#hearts del")) == ["the supper"]
  expect tab.texts(css(".rewinds")) == ["2 rewinds, par 1"]
}

test "the wizard sets out at the first spell, and stands still while the tab is hidden" {
  tab = open_room(:monday, 1)
  wait(3s)
  expect tab.texts(role(:timer)) == ["The wizard is 20 s away"]

  tab.press("space")
  wait(5s)
  expect tab.texts(role(:timer)) == ["He's home in 15 s"]
  expect tab.attribute(css("#walker"), "transform") == "translate(83.0 43) scale(0.18)"

  tab.hide()
  wait(1m)
  tab.show()
  wait(200ms)
  expect tab.texts(role(:timer)) == ["He's home in 15 s"]
}
