import test_tabs { css, role, wait }

import ./player { open_room, rewind, undone_count }
import ./things { Thing }

with test_tabs

test "opening the help lets go of the spell and stops the wizard" {
  tab = open_room(:monday, 1)
  tab.key_down("space")
  tab.click("How to play")
  tab.key_up("space")
  wait(1m)
  tab.press_in("Back to the room", "space")
  wait(2500ms)
  expect undone_count(tab) == 0 and tab.texts(role(:timer)) == ["He's home in 18 s"]
}

test "the help says what may be unmade" {
  tab = open_room(:monday, 1)
  tab.click("How to play")
  expect tab.has_text(role(:dialog), "You may unmake any other thing that has no heart")
}

test "following the answer earns three stars on the hardest evening" {
  set_time_limit(120s)
  tab = open_room(:sunday, 1)
  tab.click("How to play")
  tab.click("Stuck? Peek at the answer")
  answer = tab.texts(css("#answer"))[0].cut(':').1 else panic("the answer follows a colon")
  tab.click("Back to the room")

  for name in answer.replace(".", "").split(',') {
    thing = Thing.from_name(name.trim()) else panic("the answer names things")
    rewind(tab, thing.label)
  }

  expect tab.is_visible("That took 5 rewinds, and can't be done in fewer.")
  tab.click("On to Dusk")
  expect tab.is_visible("A flaw in the making") and undone_count(tab) == 0
}
