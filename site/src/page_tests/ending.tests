// How a round ends, and the stars that it earns.
import test_tabs { css, role, wait }

import ./player { button, is_casting, open_room, result_of, rewind, undone_count }

with test_tabs

test "mending the room at par earns three stars, and leads to the next evening" {
  tab = open_room(:monday, 1)
  rewind(tab, "Cozy")
  expect result_of(tab)
    == "3 of 3 stars. As if it never happened. That took 1 rewind, and can't be done in fewer."
  expect tab.is_focused("On to Tuesday")
  tab.press("enter")
  expect tab.is_visible("One thing led to another")
  rewind(tab, "Teapot")
  expect tab.texts(css(".rewinds")) == ["1 rewind, par 2"]
}

test "undoing the accidents one by one earns two" {
  tab = open_room(:monday, 1)
  rewind(tab, "Teapot")
  rewind(tab, "Supper")
  expect result_of(tab)
    == "2 of 3 stars. Mended, the long way. That took 2 rewinds. It can be done in 1."
}

test "losing something precious earns one, and the wizard notices" {
  tab = open_room(:monday, 1)
  rewind(tab, "Boots")
  rewind(tab, "Cozy")
  expect result_of(tab) == "1 of 3 stars. Mended, at a price. You lost the shoelaces."
  expect tab.is_visible("Lovely tea. But whatever became of the shoelaces?")
}

test "unmaking the teapot is no way to mend it" {
  tab = open_room(:monday, 1)
  rewind(tab, "Teapot", count: 2)
  expect result_of(tab).starts_with("0 of 3 stars. You unmade the teapot.")
  tab.click("Try again")
  expect undone_count(tab) == 0 and tab.is_visible("Monday, room 1")
}

test "the wizard accepts a mended room while the button is still held, and its stars are saved" {
  tab = open_room(:monday, 1)

  // He takes two whole swings, so the wand will be back on the cozy when he arrives.
  wait(4500ms)
  tab.press("space")
  wait(19_200ms)
  tab.key_down("space")
  wait(700ms)
  expect undone_count(tab) == 3 and is_casting(tab)
  wait(3s)
  expect result_of(tab).starts_with("3 of 3 stars.") and undone_count(tab) == 3
  expect tab.attribute(css("#evening-monday"), "aria-label") == "Monday, 3 of 3 stars"
}

test "a key that's still down when time runs out doesn't dismiss the verdict" {
  key = each("space", "enter")
  tab = open_room(:monday, 1)
  rewind(tab, "Teapot")
  wait(19s)
  tab.focus(button)
  tab.key_down(key)
  wait(1s)
  expect tab.is_focused("Try again")
  tab.key_repeat(key)
  tab.key_up(key)
  expect result_of(tab) == "0 of 3 stars. Caught in the act. Time ran out with 1 accident left."
  expect not tab.is_visible("On to Tuesday")

  tab.press("enter")
  expect tab.is_visible("The wizard is 20 s away")
}

test "the clock turns red for the last five seconds, and then the wizard catches you" {
  tab = open_room(:monday, 1)
  tab.press("space")
  wait(14_500ms)
  expect tab.texts(role(:timer)) == ["He's home in 6 s"] and tab.count(css(".urgent")) == 0
  wait(1s)
  expect tab.texts(css("[role=timer] .urgent")) == ["He's home in 5 s"]
  wait(5s)
  expect tab.texts(role(:timer)) == ["The wizard is home"]
  expect result_of(tab) == "0 of 3 stars. Caught in the act. Time ran out with 2 accidents left."
  expect tab.texts(css(".speech")) == ["Put. The wand. Down."]
}
