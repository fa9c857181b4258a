// The knitting and the supper are precious, with or without their scarf and dumplings.
import test_tabs { css, role }

import ./player { button, caption, hearts, open_room, result_of, rewind }

with test_tabs

const lost_supper = "1 of 3 stars. Mended, at a price. You lost the supper."

test "turning the supper into a pumpkin earns one star, and sparing it earns three" {
  tab = open_room(:thursday, 173)
  expect hearts(tab)
    == ["the teapot", "the supper", "your homework", "the knitting", "the dormouse"]
  rewind(tab, "Supper", count: 3)
  expect result_of(tab) == lost_supper

  tab.click("Restart")
  for label in ["Spellbook", "Cat", "Cat"] { rewind(tab, label) }
  expect result_of(tab).starts_with("3 of 3 stars.")
}

test "the supper is lost with the candle that lit its fire" {
  tab = open_room(:thursday, 66)
  rewind(tab, "Candle", count: 3)
  expect result_of(tab) == lost_supper
  expect tab.texts(css(".rewinds")) == ["3 rewinds, par 3"]
}

test "knitting with no scarf has a heart, and the round goes on once that's lost" {
  set_time_limit(120s)
  tab = open_room(:tuesday, 12)
  expect tab.count(css("#bead-6 .precious")) == 1
  expect tab.count(css("#shelf-knitting .keepsake")) == 0
  tab.hover(css("#bead-6"))
  expect caption(tab) == [
    "Knitting: Cast on to the needles",
    "3 rewinds would undo 4 events, mending 2 accidents and losing the knitting.",
  ]
  expect tab.count(css(".entry.looked-at .precious")) == 1

  rewind(tab, "Knitting", count: 3)
  expect tab.texts(css("#hearts del")) == ["the knitting"]
  expect tab.is_visible(button)
}

test "dumplings keep the supper's only heart, and an owl with none may be unmade" {
  tab = open_room(:wednesday, 178)
  tab.click(role(:tab, "Supper"))
  expect tab.count(css(".entry .making")) == 2 and tab.count(css(".entry .precious")) == 1
  expect tab.count(css("#shelf-supper .keepsake")) == 1

  rewind(tab, "Cozy", count: 3)
  tab.click(role(:tab, "Owl"))
  expect tab.texts(css(".entry del"))[0].starts_with("Hatched")
  expect result_of(tab).starts_with("3 of 3 stars.")
}
