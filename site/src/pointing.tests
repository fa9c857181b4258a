// Choosing a bead or a line, and reading its forecast, on screens of all sizes.
import test_tabs { BrowserTab, css, role }

import ./dealer
import ./evenings { Evening }
import ./forecast
import ./player { open_on_screen, scroll_until }
import ./room { Room }

with test_tabs

fn caption(tab: BrowserTab) -> List<Text> { tab.texts(css(".caption p")) }

// What the caption should say of an event, before any rewind.
fn foretold(room: Room, id: Int) -> List<Text> {
  (told, outcome) = (room.start.events[id], forecast.rewinding_to(room.start, id))
  [
    "{told.thing.label}: {told.text}",
    "{outcome.rewinds.with_noun("rewind", "rewinds")} would undo {outcome.summary()}.",
  ]
}

data Device { width: Int, height: Int, has_touch: Bool = true }

const devices = [
  Device { width: 320, height: 568 },
  Device { width: 568, height: 320 },
  Device { width: 390, height: 844 },
  Device { width: 1280, height: 800, has_touch: false },
]

fn Device.open(self, evening: Evening) -> BrowserTab {
  open_on_screen("/?evening={evening.name}&room=1", @width, @height, has_touch: @has_touch)
}

fn Device.choose(self, tab: BrowserTab, target: Str) {
  if @has_touch { tab.tap(target) } else { tab.hover(target) }
}

test "a tap on a first bead gives its forecast, and one on a picture opens its history" {
  set_time_limit(120s)
  (width, height) = each((390, 844), (320, 568))
  tab = open_on_screen("/?evening=monday&room=1", width, height, has_touch: true)
  tab.tap(css("#bead-2"))
  expect caption(tab) == [
    "Cozy: Wool spun into yarn",
    "4 rewinds would undo 13 events, mending 2 accidents and losing the supper, the knitting and the shoelaces.",
  ]

  tab.tap(css("#shelf-boots .figure"))
  expect tab.texts(css(".histories h3")) == ["Boots, once a piece of hide"]
}

test "every bead gives its own forecast, and every picture opens its own history" {
  set_time_limit(120s)
  (evening, device) = (each(Evening.sunday, Evening.dawn), each(devices))
  (room, tab) = (dealer.deal(evening, 1), device.open(evening))
  for id in 0..room.start.events.size {
    device.choose(tab, css("#bead-{id}"))
    expect caption(tab) == foretold(room, id)
  }

  for thing in room.things {
    tab.tap(css("#shelf-{thing.name} .figure"))
    expect tab.texts(css(".histories h3"))[0].starts_with("{thing.label}, once ")
    expect tab.count(css(".looked-at")) == 0
  }
}

// A line of the history that's open, counting from 0.
fn line(at: Int) -> Text { ".histories li:nth-child({at + 1}) .entry" }

fn scroll_to_bottom(tab: BrowserTab) { scroll_until(tab, ".histories h3", -1000.0) }

test "at the bottom of the smallest phone's page, the third tap chooses the third line" {
  set_time_limit(120s)
  tab = open_on_screen("/?evening=sunday&room=1", 320, 568, has_touch: true)
  tab.tap(role(:tab, "Knitting"))
  scroll_to_bottom(tab)
  for at in 0..3 { tab.tap(css(line(at))) }
  expect tab.texts(css(".looked-at")) == ["Knitted into Gran's birthday scarf"]
  expect caption(tab)[1]
    == "2 rewinds would undo 5 events, mending 3 accidents and losing the knitting."
}
