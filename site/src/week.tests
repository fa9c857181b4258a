import test_tabs { css, open_tab }

import ./player { open_room, rewind, undone_count }

with test_tabs

test "a room's address gives a friend the same room" {
  tab = open_tab("/")
  tab.click(css("#evening-sunday"))
  expect tab.count(css(".shelf")) == 8 and tab.is_visible("Pandemonium")

  friend = open_tab(tab.address(), browser: "phone")
  expect friend.texts(css(".room")) == tab.texts(css(".room"))
  expect friend.texts(css(".shelf")) == tab.texts(css(".shelf"))
}

test "an address that makes no sense opens one of Monday's rooms" {
  tab = open_tab("/?evening=someday&room={each("0", "-3", "10000", "tea")}")
  expect tab.is_visible("The loose loop") and tab.address().starts_with("/?evening=monday&room=")
}

test "Restart puts the same room back, and New room deals another" {
  tab = open_room(:monday, 1)
  rewind(tab, "Knitting")
  tab.click(css("#evening-monday"))
  expect undone_count(tab) == 1
  tab.click("Restart")
  expect undone_count(tab) == 0 and tab.is_visible("Monday, room 1")

  // The focus is still on Restart, which Space mustn't press.
  rewind(tab, "Knitting")
  expect undone_count(tab) == 1
  tab.click("New room")
  expect undone_count(tab) == 0 and not tab.is_visible("Monday, room 1")
}
