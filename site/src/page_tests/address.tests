// Which room an address opens.
import test_tabs { css, open_tab }

import ../dealer
import ../evenings { Evening }
import ../threads
import ./player { open_room }

with test_tabs

test "a room's address gives a friend the same room" {
  tab = open_tab("/")
  tab.click(css("#evening-sunday"))
  expect tab.count(css(".shelf")) == 8 and tab.is_visible("Pandemonium")

  friend = open_tab(tab.address(), browser: "phone")
  expect friend.texts(css(".room")) == tab.texts(css(".room"))
  expect friend.texts(css(".shelf")) == tab.texts(css(".shelf"))
}

// dealer.tests pins the rooms as native code deals them, but the page runs as JavaScript.
test "the page opens the very room that the dealer has for its address" {
  evening = each(Evening.all)
  room = dealer.deal(evening, 9999)
  tab = open_room(evening, 9999)
  expect tab.texts(css(".room")) == ["{evening.label}, room 9999"]
  expect tab.texts(css(".shelf")) == room.things.map(thing => Text(thing.label))
  expect tab.count(css(".bead")) == room.start.events.size

  strands = threads.threads_of(room).map(thread => "#thread-{thread.cause}-{thread.effect}")
  expect tab.count(css(strands.join(", "))) == strands.size
  expect tab.count(css(".thread")) == strands.size
}

test "an address that makes no sense opens one of Monday's rooms" {
  tab = open_tab("/?evening=someday&room={each("0", "-3", "10000", "tea")}")
  expect tab.is_visible("The loose loop") and tab.address().starts_with("/?evening=monday&room=")
}

test "an address with only a room opens it on the first evening that has no star" {
  tab = open_room(:monday, 1)
  tab.visit("/?room=7")
  expect tab.texts(css(".room")) == ["Monday, room 7"]
  tab.store(:local, "progress", `{"best":{"monday":1}}`)
  tab.visit("/?room=7")
  expect tab.texts(css(".room")) == ["Tuesday, room 7"]
}

test "an address with a room that's out of range opens one of its evening's, and then names it" {
  tab = open_tab("/?evening=friday&room=10000")
  number = try tab.address().strip_prefix("/?evening=friday&room=")?.to_int()
  expect 1 <= number <= 9999 and tab.texts(css(".room")) == ["Friday, room {number}"]
}
