// Muting, with the browser's own speaker in place of the fake in sound.tests.
import test_tabs

import ./player { open_room, rewind }

with test_tabs

test "muting lasts through a reload, and a round can be played with the sound on" {
  set_time_limit(120s)
  tab = open_room(:monday, 1)
  tab.click("Unmute")
  rewind(tab, "Cozy", count: 4)
  expect tab.is_visible("Mended, at a price")

  tab.click("Mute")
  tab.reload()
  tab.click("Unmute")
  expect tab.is_visible("Mute")
}
