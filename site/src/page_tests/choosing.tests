// Choosing a bead or a line, by mouse, finger or keyboard, and leaving it again.
import test_tabs { BrowserTab, css, role }

import ../dealer
import ../evenings { Evening }
import ../events
import ./player { button, caption, foretold, line, open_room, opening_words, undone_count }
import ./screen { obstacles, off_screen, scroll_to_bottom }

with test_tabs

data Device { width: Int, height: Int, has_touch: Bool = true }

const devices = [
  Device { width: 320, height: 568 },
  Device { width: 568, height: 320 },
  Device { width: 390, height: 844 },
  Device { width: 1280, height: 800, has_touch: false },
]

fn Device.choose(self, tab: BrowserTab, target: Str) {
  if @has_touch { tab.tap(target) } else { tab.hover(target) }
}

test "a tap on a first bead gives its forecast, and one on a picture opens its history" {
  set_time_limit(120s)
  (width, height) = each((390, 844), (320, 568))
  tab = open_room(:monday, 1, size: (width, height), has_touch: true)
  tab.tap(css("#bead-2"))
  expect caption(tab) == [
    "Cozy: Wool spun into yarn",
    "4 rewinds would undo 13 events, mending 2 accidents and losing the supper, the knitting and the shoelaces.",
  ]

  expect obstacles(tab, "#bead-2", width, height) == []
  tab.tap(css("#shelf-boots .figure"))
  expect tab.texts(css(".histories h3")) == ["Boots, once a piece of hide"]
}

test "every bead gives its own forecast, and every picture opens its own history" {
  set_time_limit(120s)
  (evening, device) = (each(Evening.sunday, Evening.dawn), each(devices))
  room = dealer.deal(evening, 1)
  tab = open_room(evening, 1, size: (device.width, device.height), has_touch: device.has_touch)
  for id in 0..room.start.events.size {
    device.choose(tab, css("#bead-{id}"))
    expect caption(tab) == foretold(room, id)
    expect obstacles(tab, "#bead-{id}", device.width, device.height) == []
    expect not tab.bounding_box(css(".forecast")).overlaps(tab.bounding_box(css("#hold")))
  }

  for thing in room.things {
    tab.tap(css("#shelf-{thing.name} .figure"))
    expect tab.texts(css(".histories h3"))[0].starts_with("{thing.label}, once ")
    expect tab.count(css(".looked-at")) == 0
  }
}

// A step fails if its target is covered, so no forecast may hide the next line or tab either.
test "every line of every history gives its own forecast, in sight" {
  set_time_limit(120s)
  (evening, device) = (each(Evening.sunday, Evening.dawn), each(devices))
  room = dealer.deal(evening, 1)
  tab = open_room(evening, 1, size: (device.width, device.height), has_touch: device.has_touch)
  for thing in room.things {
    tab.tap(role(:tab, thing.label))
    for at, id in events.history_of(room.start.events, thing) {
      device.choose(tab, css(line(at)))
      expect caption(tab) == foretold(room, id)
      expect obstacles(tab, line(at), device.width, device.height) == []
    }
  }
}

test "at the bottom of the smallest phone's page, the third tap chooses the third line" {
  set_time_limit(120s)
  tab = open_room(:sunday, 1, size: (320, 568), has_touch: true)
  tab.tap(role(:tab, "Knitting"))
  scroll_to_bottom(tab)
  for at in 0..3 { tab.tap(css(line(at))) }
  expect tab.texts(css(".looked-at")) == ["Knitted into Gran's birthday scarf"]
  expect caption(tab)[1]
    == "2 rewinds would undo 5 events, mending 3 accidents and losing the knitting."
}

test "choosing a bead or a line moves nothing under the finger or the mouse" {
  set_time_limit(120s)
  device =
    each(Device { width: 320, height: 1000 }, Device { width: 897, height: 660, has_touch: false })
  room = dealer.deal(:sunday, 1)
  tab = open_room(:sunday, 1, size: (device.width, device.height), has_touch: device.has_touch)

  // This is where the page would slip if it got any shorter.
  scroll_to_bottom(tab)
  for thing in room.things {
    history = events.history_of(room.start.events, thing)
    for target in [Text("#bead-{history[1]}"), line(0), line(history.size - 1)] {
      // The test's own pointer scrolls to anything that's within 8 pixels of the edge.
      is_low = not off_screen(tab, [target], device.width, device.height - 8).is_empty()
      if is_low { scroll_to_bottom(tab) }
      before = tab.bounding_box(css(target))
      device.choose(tab, css(target))
      expect tab.bounding_box(css(target)) == before
    }
  }
}

test "a finger gets the line that it came down on, even if the page moves before it lifts" {
  set_time_limit(120s)
  tab = open_room(:monday, 1, size: (320, 568), has_touch: true)
  scroll_to_bottom(tab)
  tab.finger_down(css(line(1)), 100, 13)
  tab.resize(320, 594)
  tab.finger_up()
  expect tab.texts(css(".looked-at")) == ["Glazed blue and fired"]
}

test "a resting mouse chooses nothing when the focus or a press scrolls the page under it" {
  set_time_limit(120s)
  tab = open_room(:monday, 1, size: (1093, 500))

  // The history's last line comes under the one, and the other is a bead.
  (x, y) = each((500.0, 680.0), (500.0, 255.0))
  tab.point_at(css(".stage"), x, y)
  tab.focus(css(line(0)))
  expect tab.texts(css(".looked-at")) == ["Thrown on the wheel"]
  tab.press("space")
  expect tab.count(css(".looked-at")) == 0
}

test "a tapped bead's forecast stays until the next spell" {
  set_time_limit(120s)
  tab = open_room(:monday, 1)
  tab.resize(390, 800)
  tab.tap(css("#bead-14"))
  forecast = "1 rewind would undo 3 events, mending 2 accidents and losing nothing precious."
  expect tab.is_visible(forecast)
  tab.tap(button)
  expect not tab.is_visible(forecast)
}

test "an event that's being looked at isn't carried into a smaller room" {
  set_time_limit(120s)
  tab = open_room(:sunday, 1)
  tab.hover(css("#bead-35"))
  tab.press_in(css("#evening-monday"), "enter")
  expect tab.is_visible(opening_words)
  expect undone_count(tab) == 0
}

test "the caption goes back as the mouse leaves a bead, whose history stays open" {
  set_time_limit(120s)
  tab = open_room(:monday, 1)
  tab.hover(css("#bead-2"))
  expect caption(tab)[0] == "Cozy: Wool spun into yarn"
  tab.hover(css("h1"))
  expect tab.texts(css(".caption .heading")) == [opening_words]
  expect tab.texts(css(".histories h3")) == ["Cozy, once a sheep"]
}

test "the caption goes back as the focus leaves a line" {
  set_time_limit(120s)
  tab = open_room(:monday, 1)
  tab.press_in("Favorite", "tab")
  expect caption(tab)[0] == "Teapot: Thrown on the wheel"
  tab.press("shift+tab")
  expect tab.texts(css(".caption .heading")) == [opening_words]
  expect tab.texts(css(".histories h3")) == ["Teapot, once a lump of clay"]
}
