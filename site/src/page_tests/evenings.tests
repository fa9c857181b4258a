// Each evening's lesson, pace and time, and beginning a room again.
import test_tabs

import ./player { open_room, result_of, rewind }

with test_tabs

test "Tuesday's lesson warns of a buried root, which costs a star to dig down to" {
  set_time_limit(120s)
  tab = open_room(:tuesday, 7)
  expect tab.is_visible(
    "Follow the red threads back. Cutting a chain undoes all that came after, but its root may lie buried."
  )

  rewind(tab, "Spellbook", count: 2)
  rewind(tab, "Cozy")
  expect result_of(tab).starts_with("2 of 3 stars.")
  tab.click("Try again")
  for label in ["Cat", "Cozy"] { rewind(tab, label) }
  expect result_of(tab).starts_with("3 of 3 stars.")
}
