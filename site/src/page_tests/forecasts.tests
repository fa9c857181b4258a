// What a forecast says and marks, and what's reported after a rewind.
import test_tabs { css, role }

import ./player { caption, line, open_room, rewind, toggle_favorite }

with test_tabs

test "pointing at a bead marks exactly the beads that rewinding to it then undoes" {
  set_time_limit(120s)
  tab = open_room(:monday, 1)
  tab.hover(css("#bead-2"))
  expect caption(tab) == [
    "Cozy: Wool spun into yarn",
    "4 rewinds would undo 13 events, mending 2 accidents and losing the supper, the knitting and the shoelaces.",
  ]

  ids = List.filled_by(17, id => id)
  marked = ids.filter(id => tab.count(css("#bead-{id}.doomed")) == 1)
  expect marked == [2, 3, 4, 5, 6, 9, 10, 11, 12, 13, 14, 15, 16]
  rewind(tab, "Cozy", count: 4)
  expect ids.filter(id => tab.count(css("#bead-{id}.undone")) == 1) == marked
}

test "the keyboard gets the same forecast" {
  set_time_limit(120s)
  tab = open_room(:monday, 1)
  tab.focus(css(".entry", text: "Glazed blue and fired"))
  expect tab.is_visible("2 rewinds would undo 2 events, mending 1 accident and losing the teapot.")
}

test "the caption reports the last rewind" {
  tab = open_room(:monday, 1)
  rewind(tab, "Supper", count: 2)
  expect caption(tab) == [
    "Supper: Topped with dumplings",
    "That undid 1 event, mending nothing and losing the supper.",
  ]
}

test "a line that's been undone says so, and marks no bead as about to go" {
  set_time_limit(120s)
  tab = open_room(:monday, 1)
  rewind(tab, "Boots")
  tab.click(role(:tab, "Boots"))
  expect tab.count(css(".bead.doomed")) > 0
  tab.hover(css(line(2)))
  laces = "Boots: Given new shoelaces, plaited from the cozy's yarn"
  expect caption(tab) == [laces, "This has been undone, so it never happened."]
  expect tab.texts(css(".caption .undone")) == [laces] and tab.count(css(".bead.doomed")) == 0
}

test "once the round is over, a bead opens its history but gives no forecast" {
  set_time_limit(120s)
  tab = open_room(:monday, 1)
  for label in ["Teapot", "Supper"] { rewind(tab, label) }
  tab.hover(css("#bead-2"))
  expect tab.texts(css(".histories h3")) == ["Cozy, once a sheep"]
  expect tab.count(css(".forecast")) == 0 and not tab.screen().contains("would undo")
}

test "once the knitting is lost, a forecast loses nothing else precious, or names what else" {
  set_time_limit(120s)
  tab = open_room(:monday, 1)
  rewind(tab, "Knitting", count: 2)
  tab.hover(css("#bead-14"))
  expect caption(tab) == [
    "Cozy: Left with a loop hanging loose",
    "1 rewind would undo 3 events, mending 2 accidents and losing nothing else precious.",
  ]

  tab.hover(css("#bead-2"))
  expect caption(tab) == [
    "Cozy: Wool spun into yarn",
    "4 rewinds would undo 11 events, mending 2 accidents and losing the supper and the shoelaces.",
  ]
}

test "unmaking more of a supper that's lost isn't called losing nothing precious" {
  tab = open_room(:monday, 1)
  rewind(tab, "Supper", count: 3)
  expect caption(tab)
    == ["Supper: Simmered", "That undid 1 event, mending nothing and losing nothing else precious."]
}

test "unmaking more of a favorite that's lost isn't called losing nothing precious" {
  set_time_limit(120s)
  tab = open_room(:tuesday, 34)
  toggle_favorite(tab, "Owl")
  tab.click(role(:tab, "Moonflower"))
  tab.hover(css(".histories li:last-child .entry"))
  expect caption(tab)[1].ends_with("losing nothing precious.")

  while tab.count(css("#hearts del")) == 0 { rewind(tab, "Owl") }
  tab.click(role(:tab, "Owl"))
  tab.hover(css(".entry", text: "Hatched, kept warm in the cozy's stripes"))
  expect caption(tab)[1]
    == "1 rewind would undo 1 event, mending nothing and losing nothing else precious."
  rewind(tab, "Owl")
  expect caption(tab)[1] == "That undid 1 event, mending nothing and losing nothing else precious."
}
