import test_tabs { css, open_tab }

import ../dealer
import ../evenings { Evening }
import ../threads
import ./player { open_room, rewind, stars_shown, undone_count }

with test_tabs

test "a room's address gives a friend the same room" {
  tab = open_tab("/")
  tab.click(css("#evening-sunday"))
  expect tab.count(css(".shelf")) == 8 and tab.is_visible("Pandemonium")

  friend = open_tab(tab.address(), browser: "phone")
  expect friend.texts(css(".room")) == tab.texts(css(".room"))
  expect friend.texts(css(".shelf")) == tab.texts(css(".shelf"))
}

// dealer.tests pins the rooms as native code deals them, but the page runs as JavaScript.
test "the page opens the very room that the dealer has for its address" {
  evening = each(Evening.all)
  room = dealer.deal(evening, 9999)
  tab = open_room(evening, 9999)
  expect tab.texts(css(".room")) == ["{evening.label}, room 9999"]
  expect tab.texts(css(".shelf")) == room.things.map(thing => Text(thing.label))
  expect tab.count(css(".bead")) == room.start.events.size

  strands = threads.threads_of(room).map(thread => "#thread-{thread.cause}-{thread.effect}")
  expect tab.count(css(strands.join(", "))) == strands.size
  expect tab.count(css(".thread")) == strands.size
}

test "an address that makes no sense opens one of Monday's rooms" {
  tab = open_tab("/?evening=someday&room={each("0", "-3", "10000", "tea")}")
  expect tab.is_visible("The loose loop") and tab.address().starts_with("/?evening=monday&room=")
}

test "Restart puts the same room back, and New room deals another" {
  tab = open_room(:monday, 1)
  rewind(tab, "Knitting")
  tab.click(css("#evening-monday"))
  expect undone_count(tab) == 1
  tab.click("Restart")
  expect undone_count(tab) == 0 and tab.is_visible("Monday, room 1")

  // The focus is still on Restart, which Space mustn't press.
  rewind(tab, "Knitting")
  expect undone_count(tab) == 1
  tab.click("New room")
  expect undone_count(tab) == 0 and not tab.is_visible("Monday, room 1")
}

// That's ten seconds, and five swings to and fro past eight things at 550 ms each.
test "a room has its evening's pace and time, before and after a restart" {
  tab = open_room(:sunday, 1)
  expect tab.is_visible("The wizard is 54 s away")
  tab.press("space")
  tab.click("Restart")
  expect tab.is_visible("The wizard is 54 s away")
}

test "the best stars are kept, and the next visit opens at the first evening that isn't mended" {
  tab = open_room(:monday, 1)
  rewind(tab, "Cozy")
  tab.click("Try again")
  rewind(tab, "Cozy", count: 4)
  expect tab.is_visible("Mended, at a price")
  tab.close()

  later = open_tab("/")
  expect later.attribute(css("#evening-monday"), "aria-label") == "Monday, 3 of 3 stars"
  expect later.count(css("#evening-monday .earned")) == 3 and later.count(css("nav .earned")) == 3
  expect later.attribute(css("#evening-tuesday"), "aria-current") == "true"
}

test "two tabs that are open at once each save their stars, under the evening that was played" {
  set_time_limit(120s)
  one = open_room(:monday, 1)
  other = open_room(:tuesday, 9999)
  rewind(one, "Teapot")
  rewind(other, "Supper")
  rewind(one, "Supper")
  rewind(other, "Owl")
  for tab in [one, other, open_tab("/")] {
    expect stars_shown(tab) == [2, 3, 0, 0, 0, 0, 0, 0, 0, 0]
  }
}

test "the game goes on when what's saved is damaged" {
  tab = open_room(:monday, 1)
  tab.store(:local, "progress", "a small dragon")
  tab.reload()
  rewind(tab, "Cozy")
  expect tab.count(css("nav .earned")) == 3
}

test "a saved score that no round could earn is ignored, and the others are kept" {
  tab = open_room(:monday, 1)
  tab.store(:local, "progress", `{"best":{"monday":-1,"tuesday":99,"friday":2}}`)
  tab.visit("/")
  expect stars_shown(tab) == [0, 0, 0, 0, 2, 0, 0, 0, 0, 0]
  expect tab.attribute(css("nav [aria-current=true]"), "aria-label") == "Monday, 0 of 3 stars"
}

test "an address with only a room opens it on the first evening that has no star" {
  tab = open_room(:monday, 1)
  tab.visit("/?room=7")
  expect tab.texts(css(".room")) == ["Monday, room 7"]
  tab.store(:local, "progress", `{"best":{"monday":1}}`)
  tab.visit("/?room=7")
  expect tab.texts(css(".room")) == ["Tuesday, room 7"]
}

test "an address with a room that's out of range opens one of its evening's, and then names it" {
  tab = open_tab("/?evening=friday&room=10000")
  number = try tab.address().strip_prefix("/?evening=friday&room=")?.to_int()
  expect 1 <= number <= 9999 and tab.texts(css(".room")) == ["Friday, room {number}"]
}
