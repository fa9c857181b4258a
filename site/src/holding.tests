import test_tabs { BrowserTab, wait }

import ./player { open_room, undone_count }

with test_tabs

const button = "Hold to rewind"

fn is_casting(tab: BrowserTab) -> Bool { tab.attribute(button, "aria-pressed") == "true" }

test "a second finger that brushes the button doesn't stop the spell" {
  set_time_limit(120s)
  tab = open_room(:monday, 1)
  tab.finger_down(button, 50, 20)
  tab.finger_down(button, 150, 20, finger: 2)
  tab.finger_up(finger: 2)
  wait(700ms)
  expect undone_count(tab) == 1
}

// A browser sends no pointerup until all of the mouse's buttons are up, but a mouseup for each.
test "letting go of the main mouse button stops the spell, though another is still down" {
  set_time_limit(120s)
  tab = open_room(:monday, 1)
  tab.point_at(button, 30, 20)
  tab.pointer_down()
  expect is_casting(tab)
  tab.fire_event(button, "mouseup")
  wait(700ms)
  expect undone_count(tab) == 0
}
