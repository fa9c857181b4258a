// Each evening's lesson, pace and time, and beginning a room again.
import test_tabs { css }

import ./player { open_room, result_of, rewind, undone_count }

with test_tabs

test "Tuesday's lesson warns of a buried root, which costs a star to dig down to" {
  set_time_limit(120s)
  tab = open_room(:tuesday, 7)
  expect tab.is_visible(
    "Follow the red threads back. Cutting a chain undoes all that came after, but its root may lie buried."
  )

  rewind(tab, "Spellbook", count: 2)
  rewind(tab, "Cozy")
  expect result_of(tab).starts_with("2 of 3 stars.")
  tab.click("Try again")
  for label in ["Cat", "Cozy"] { rewind(tab, label) }
  expect result_of(tab).starts_with("3 of 3 stars.")
}

test "Restart puts the same room back, and New room deals another" {
  tab = open_room(:monday, 1)
  rewind(tab, "Knitting")
  tab.click(css("#evening-monday"))
  expect undone_count(tab) == 1
  tab.click("Restart")
  expect undone_count(tab) == 0 and tab.is_visible("Monday, room 1")

  // The focus is still on Restart, which Space mustn't press.
  rewind(tab, "Knitting")
  expect undone_count(tab) == 1
  tab.click("New room")
  expect undone_count(tab) == 0 and not tab.is_visible("Monday, room 1")
}

// That's ten seconds, and five swings to and fro past eight things at 550 ms each.
test "a room has its evening's pace and time, before and after a restart" {
  tab = open_room(:sunday, 1)
  expect tab.is_visible("The wizard is 54 s away")
  tab.press("space")
  tab.click("Restart")
  expect tab.is_visible("The wizard is 54 s away")
}
