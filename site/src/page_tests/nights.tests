// Playing Dusk, Midnight and Dawn.
import test_tabs { css }

import ./player { caption, follow_answer, open_room, result_of, rewind }

with test_tabs

// In Dusk 1, event 11 is the frog's becoming a tadpole, and 12 is his flaw.
test "at Dusk the answer undoes the one flaw, and leads on to Midnight" {
  set_time_limit(120s)
  tab = open_room(:dusk, 1)
  expect tab.count(css(".shelf")) == 6 and tab.count(css(".bead .flaw")) == 1
  expect tab.is_visible("The wizard is 36 s away") and tab.is_visible("0 rewinds, par 3")
  tab.hover(css("#bead-12"))
  expect caption(tab) == [
    "Frog: Grew two left feet",
    "2 rewinds would undo 6 events, mending 4 accidents and losing nothing precious.",
  ]
  expect tab.count(css(".entry.looked-at .flaw")) == 1

  follow_answer(tab)
  expect result_of(tab).starts_with("3 of 3 stars.")
  expect tab.texts(css("#unmade")) == ["To make again: the frog."]
  tab.click("On to Midnight")
  expect tab.is_visible("Warts and all")
}

test "one rewind past the flaw that must go loses another thing's heart" {
  set_time_limit(120s)
  tab = open_room(:dusk, 1)
  tab.hover(css("#bead-11"))
  expect caption(tab)[1]
    == "3 rewinds would undo 8 events, mending 4 accidents and losing your homework."
  rewind(tab, "Frog", count: 3)
  rewind(tab, "Teapot")
  expect result_of(tab) == "1 of 3 stars. Mended, at a price. You lost your homework."
}

// In Midnight 1, event 6 is the boots' flaw, which the frog's crown depends on, and 8 is the cat's.
test "at Midnight the answer leaves the shared flaw standing, and undoes the other" {
  set_time_limit(120s)
  tab = open_room(:midnight, 1)
  expect tab.count(css(".shelf")) == 7 and tab.is_visible("The wizard is 50 s away")
  expect tab.count(css(".bead .flaw")) == 2 and tab.count(css("#bead-6 .flaw, #bead-8 .flaw")) == 2
  tab.hover(css("#bead-6"))
  expect caption(tab)[1]
    == "1 rewind would undo 5 events, mending 2 accidents and losing the crown."
  expect tab.count(css(".entry .precious")) == 0
  tab.hover(css("#bead-8"))
  expect caption(tab)[1].ends_with("losing nothing precious.")
  expect tab.count(css(".entry .precious")) == 0

  follow_answer(tab)
  expect result_of(tab).starts_with("3 of 3 stars.")
  expect tab.count(css("#bead-6.undone")) == 0 and tab.count(css("#bead-8.undone")) == 1
  expect tab.is_focused("On to Dawn")
}

// In Dawn 1, the owl's taking off is event 23, and no other forecast mends as much per rewind.
test "at Dawn the best-looking forecast costs a star, and the answer earns all three" {
  set_time_limit(120s)
  tab = open_room(:dawn, 1)
  tab.hover(css("#bead-23"))
  expect caption(tab)[1]
    == "1 rewind would undo 4 events, mending 3 accidents and losing nothing precious."
  for label in ["Owl", "Owl", "Teapot", "Broom", "Broom"] { rewind(tab, label) }
  expect result_of(tab)
    == "2 of 3 stars. Mended, the long way. That took 5 rewinds. It can be done in 4."

  tab.click("Restart")
  follow_answer(tab)
  expect result_of(tab).starts_with("3 of 3 stars.")
  tab.click("Another Dawn")
  expect tab.is_visible("False dawn") and not tab.is_visible("Dawn, room 1")
}
