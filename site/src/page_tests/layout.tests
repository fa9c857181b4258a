// How the page fits on screens of all sizes, wherever it's scrolled.
import test_tabs { BrowserTab, css, role }

import ../evenings { Evening }
import ./player { button, open_room, rewind }
import ./screen { long_sides, short_sides }

with test_tabs

test "the fullest room fits a phone, with the button and the wizard's road on the first screen" {
  set_time_limit(120s)
  tab = open_room(:sunday, 1)
  tab.resize(360, 760)
  expect not tab.overflows_horizontally(css("html"))
  road = tab.bounding_box(css(".road"))
  expect tab.bounding_box(button).y < road.y and road.y + road.height <= 760.0
}

// Whether the page can be scrolled to show both of these whole.
fn fit_together(tab: BrowserTab, one: Str, other: Str, window_height: Int) -> Bool {
  (a, b) = (tab.bounding_box(one), tab.bounding_box(other))
  max(a.y + a.height, b.y + b.height) - min(a.y, b.y) <= F64(window_height) and not a.overlaps(b)
}

test "a phone on its side shows the whole room and the button at once" {
  set_time_limit(120s)
  tab = open_room(:sunday, 1)
  tab.resize(844, 340)
  expect fit_together(tab, css(".stage"), button, 340)
}

test "upright or on its side, a screen shows the room with the button, and then with the verdict" {
  set_time_limit(180s)
  tab = open_room(:monday, 1)
  companion = each("#hold", ".result")
  if companion == ".result" { rewind(tab, "Cozy", count: 4) }
  for short in short_sides {
    for long in long_sides {
      for (width, height) in [(short, long), (long, short)] {
        tab.resize(width, height)
        expect not tab.overflows_horizontally(css("html"))
        expect tab.bounding_box(css(".stage")).width >= 280.0
        expect fit_together(tab, css(".stage"), css(companion), height)
      }
    }
  }
}

test "the one clock is by the button on a phone, either way round, and in the ledger on a desktop" {
  set_time_limit(120s)
  tab = open_room(:monday, 1, size: (390, 844))
  for (width, height, home) in [
    (844, 390, ".console"), (568, 320, ".console"), (897, 512, ".console"), (390, 844, ".console"),
    (1280, 800, ".panel"),
  ] {
    tab.resize(width, height)
    expect tab.texts(role(:timer)).size == 1
    expect tab.texts(css("{home} [role=timer]")) == ["The wizard is 20 s away"]
  }
}

test "on the smallest phone, all ten can be chosen, and no label runs into the next" {
  set_time_limit(120s)
  tab = open_room(:monday, 1, size: (320, 568))
  for evening in Evening.all {
    tab.click("{evening.label}, 0 of 3 stars")
    expect tab.texts(css(".room"))[0].starts_with(evening.label)
    expect not tab.overflows_horizontally(css("html"))
    expect not tab.overflows_horizontally(css("#evening-{evening.name}"))
  }

  buttons = tab.bounding_boxes(css("nav button"))
  expect buttons.size == 10
  for at, box in buttons { expect not buttons[..at].any(other => other.overlaps(box)) }
}

test "where the button is beside the caption, the clock's two figures don't run together" {
  set_time_limit(120s)
  tab = open_room(:sunday, 1, size: (667, 545), has_touch: true)
  timer = tab.bounding_box(role(:timer))
  expect tab.bounding_box(css(".rewinds")).x >= timer.x + timer.width + 10.0
}
