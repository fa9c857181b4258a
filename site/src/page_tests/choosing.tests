// Choosing a bead or a line, and reading its forecast, on screens of all sizes.
import test_tabs { BrowserTab, css, role }

import ../dealer
import ../evenings { Evening }
import ../events
import ../forecast
import ../room { Room }
import ./player { caption, line, open_room }
import ./screen { obstacles, off_screen, scroll_to_bottom, scroll_until, short_sides }

with test_tabs

// What the caption should say of an event, before any rewind.
fn foretold(room: Room, id: Int) -> List<Text> {
  (told, outcome) = (room.start.events[id], forecast.rewinding_to(room.start, id))
  [
    "{told.thing.label}: {told.text}",
    "{outcome.rewinds.with_noun("rewind", "rewinds")} would undo {outcome.summary(room)}.",
  ]
}

data Device { width: Int, height: Int, has_touch: Bool = true }

const devices = [
  Device { width: 320, height: 568 },
  Device { width: 568, height: 320 },
  Device { width: 390, height: 844 },
  Device { width: 1280, height: 800, has_touch: false },
]

fn Device.choose(self, tab: BrowserTab, target: Str) {
  if @has_touch { tab.tap(target) } else { tab.hover(target) }
}

test "a tap on a first bead gives its forecast, and one on a picture opens its history" {
  set_time_limit(120s)
  (width, height) = each((390, 844), (320, 568))
  tab = open_room(:monday, 1, size: (width, height), has_touch: true)
  tab.tap(css("#bead-2"))
  expect caption(tab) == [
    "Cozy: Wool spun into yarn",
    "4 rewinds would undo 13 events, mending 2 accidents and losing the supper, the knitting and the shoelaces.",
  ]

  expect obstacles(tab, "#bead-2", width, height) == []
  tab.tap(css("#shelf-boots .figure"))
  expect tab.texts(css(".histories h3")) == ["Boots, once a piece of hide"]
}

test "every bead gives its own forecast, and every picture opens its own history" {
  set_time_limit(120s)
  (evening, device) = (each(Evening.sunday, Evening.dawn), each(devices))
  room = dealer.deal(evening, 1)
  tab = open_room(evening, 1, size: (device.width, device.height), has_touch: device.has_touch)
  for id in 0..room.start.events.size {
    device.choose(tab, css("#bead-{id}"))
    expect caption(tab) == foretold(room, id)
    expect obstacles(tab, "#bead-{id}", device.width, device.height) == []
    expect not tab.bounding_box(css(".forecast")).overlaps(tab.bounding_box(css("#hold")))
  }

  for thing in room.things {
    tab.tap(css("#shelf-{thing.name} .figure"))
    expect tab.texts(css(".histories h3"))[0].starts_with("{thing.label}, once ")
    expect tab.count(css(".looked-at")) == 0
  }
}

// A step fails if its target is covered, so no forecast may hide the next line or tab either.
test "every line of every history gives its own forecast, in sight" {
  set_time_limit(120s)
  (evening, device) = (each(Evening.sunday, Evening.dawn), each(devices))
  room = dealer.deal(evening, 1)
  tab = open_room(evening, 1, size: (device.width, device.height), has_touch: device.has_touch)
  for thing in room.things {
    tab.tap(role(:tab, thing.label))
    for at, id in events.history_of(room.start.events, thing) {
      device.choose(tab, css(line(at)))
      expect caption(tab) == foretold(room, id)
      expect obstacles(tab, line(at), device.width, device.height) == []
    }
  }
}

test "at the bottom of the smallest phone's page, the third tap chooses the third line" {
  set_time_limit(120s)
  tab = open_room(:sunday, 1, size: (320, 568), has_touch: true)
  tab.tap(role(:tab, "Knitting"))
  scroll_to_bottom(tab)
  for at in 0..3 { tab.tap(css(line(at))) }
  expect tab.texts(css(".looked-at")) == ["Knitted into Gran's birthday scarf"]
  expect caption(tab)[1]
    == "2 rewinds would undo 5 events, mending 3 accidents and losing the knitting."
}

test "choosing a bead or a line moves nothing under the finger or the mouse" {
  set_time_limit(120s)
  device =
    each(Device { width: 320, height: 1000 }, Device { width: 897, height: 660, has_touch: false })
  room = dealer.deal(:sunday, 1)
  tab = open_room(:sunday, 1, size: (device.width, device.height), has_touch: device.has_touch)

  // This is where the page would slip if it got any shorter.
  scroll_to_bottom(tab)
  for thing in room.things {
    history = events.history_of(room.start.events, thing)
    for target in [Text("#bead-{history[1]}"), line(0), line(history.size - 1)] {
      // The test's own pointer scrolls to anything that's within 8 pixels of the edge.
      is_low = not off_screen(tab, [target], device.width, device.height - 8).is_empty()
      if is_low { scroll_to_bottom(tab) }
      before = tab.bounding_box(css(target))
      device.choose(tab, css(target))
      expect tab.bounding_box(css(target)) == before
    }
  }
}

test "a finger gets the line that it came down on, even if the page moves before it lifts" {
  set_time_limit(120s)
  tab = open_room(:monday, 1, size: (320, 568), has_touch: true)
  scroll_to_bottom(tab)
  tab.finger_down(css(line(1)), 100, 13)
  tab.resize(320, 594)
  tab.finger_up()
  expect tab.texts(css(".looked-at")) == ["Glazed blue and fired"]
}

test "a resting mouse chooses nothing when the focus or a press scrolls the page under it" {
  set_time_limit(120s)
  tab = open_room(:monday, 1, size: (1093, 500))

  // The history's last line comes under the one, and the other is a bead.
  (x, y) = each((500.0, 680.0), (500.0, 255.0))
  tab.point_at(css(".stage"), x, y)
  tab.focus(css(line(0)))
  expect tab.texts(css(".looked-at")) == ["Thrown on the wheel"]
  tab.press("space")
  expect tab.count(css(".looked-at")) == 0
}

test "in a short window, Tab shows a line together with its forecast" {
  set_time_limit(120s)
  (width, height) = each((1093, 500), (844, 390))
  tab = open_room(:monday, 1, size: (width, height))
  tab.press_in("Favorite", "tab")
  expect tab.is_focused(css(".entry", text: "Thrown on the wheel"))
  expect caption(tab)[1]
    == "3 rewinds would undo 3 events, mending 1 accident and losing the teapot."
  expect obstacles(tab, line(0), width, height) == []
}

// Event 7 of Sunday 16 has the longest forecast in Sunday's first 600 rooms.
test "on any screen, a long forecast is in sight with its bead or line at the top, middle or bottom" {
  set_time_limit(180s)
  short = each(short_sides)
  tab = open_room(:sunday, 16, size: (1280, 800))
  for long in [568, 896, 897].filter(long => long > short) {
    for (width, height) in [(short, long), (long, short)] {
      tab.resize(width, height)
      for chosen in [Text("#bead-7"), line(0)] {
        for y in [10, height / 2, height - 80] {
          scroll_until(tab, chosen, F64(y))
          tab.hover(css(chosen))
          expect obstacles(tab, chosen, width, height) == []
        }
      }
    }
  }

  expect caption(tab) == foretold(dealer.deal(:sunday, 16), 7)
}

test "a pinned forecast has nothing over it, and a tap, a turn or scrolling away takes it down" {
  set_time_limit(120s)
  tab = open_room(:monday, 1, size: (320, 568), has_touch: true)
  tab.tap(css("#bead-2"))
  pinned = tab.bounding_box(css(".at-top"))

  // This step fails if something else is at the point.
  for y in [10.0, pinned.height / 2.0, pinned.height - 10.0] {
    for x in [10.0, pinned.width - 10.0] { tab.point_at(css(".forecast"), x, y) }
  }

  match each("tap", "turn", "scroll") {
    "tap" => tab.tap(css(".forecast"))
    "turn" => tab.resize(568, 320)
    else => scroll_to_bottom(tab)
  }

  expect tab.count(css(".at-top, .at-bottom")) == 0
}
