// The help, and the answer that it gives.
import test_tabs { css, role, wait }

import ./player { follow_answer, open_room, undone_count }

with test_tabs

test "opening the help lets go of the spell and stops the wizard" {
  tab = open_room(:monday, 1)
  tab.key_down("space")
  tab.click("How to play")
  tab.key_up("space")
  wait(1m)
  tab.press_in("Back to the room", "space")
  wait(2500ms)
  expect undone_count(tab) == 0 and tab.texts(role(:timer)) == ["He's home in 18 s"]
}

test "the help says what may be unmade" {
  tab = open_room(:monday, 1)
  tab.click("How to play")
  expect tab.has_text(role(:dialog), "You may unmake any other thing that has no heart")
}

test "the help has a line on favorites" {
  tab = open_room(:monday, 1)
  tab.click("How to play")
  expect tab.has_text(role(:dialog), "the button beside a thing's history makes it your favorite")
}

test "the help shows a flaw's bead, and says what it is" {
  tab = open_room(:dusk, 1)
  tab.click("How to play")
  expect tab.texts(css(".help li:has(.flaw)"))[0].starts_with("A flaw: a step that went wrong")
}

test "following the answer earns three stars on the hardest evening" {
  set_time_limit(120s)
  tab = open_room(:sunday, 1)
  follow_answer(tab)
  expect tab.is_visible("That took 5 rewinds, and can't be done in fewer.")
  tab.click("On to Dusk")
  expect tab.is_visible("A flaw in the making") and undone_count(tab) == 0
}
