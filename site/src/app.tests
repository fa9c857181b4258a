import test_tabs { css, open_tab, wait }

import ./player { await_wand, rewind, undone_count }

with test_tabs

test "the wand sweeps the room and undoes nothing by itself" {
  tab = open_tab("/")
  for label in ["Teapot", "Cozy", "Knitting", "Boots", "Supper"] { await_wand(tab, label) }
  expect tab.count(css(".bead")) == 17 and undone_count(tab) == 0
}

test "holding Space on the cozy undoes its loop and both accidents" {
  tab = open_tab("/")
  rewind(tab, "Cozy")
  expect undone_count(tab) == 3
}

test "the spell stops when the pointer is let go, even away from the button" {
  tab = open_tab("/")
  tab.point_at("Hold to rewind", 10, 10)
  await_wand(tab, "Boots")
  tab.pointer_down()
  wait(700ms)
  tab.point_at(css("h1"), 5, 5)
  tab.pointer_up()
  wait(3s)
  expect undone_count(tab) == 1
}

test "Enter holds the button while it has the focus" {
  tab = open_tab("/")
  tab.focus("Hold to rewind")
  await_wand(tab, "Boots")
  tab.key_down("enter")
  wait(700ms)
  tab.key_up("enter")
  wait(3s)
  expect undone_count(tab) == 1
}
