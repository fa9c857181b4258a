import test_tabs { BrowserTab, css, role, wait }

import ../evenings { Evening }
import ./player { button, hearts, is_casting, open_room, result_of, rewind, undone_count }
import ./screen { long_sides, out_of_sight, scroll_to_bottom, short_sides }

with test_tabs

test "the fullest room fits a phone, with the button and the wizard's road on the first screen" {
  set_time_limit(120s)
  tab = open_room(:sunday, 1)
  tab.resize(360, 760)
  expect not tab.overflows_horizontally(css("html"))
  road = tab.bounding_box(css(".road"))
  expect tab.bounding_box(button).y < road.y and road.y + road.height <= 760.0
}

test "a touch that's interrupted lets go of the spell" {
  set_time_limit(120s)
  tab = open_room(:monday, 1)
  tab.resize(390, 800)
  tab.finger_down(button, 100, 20)
  wait(700ms)
  tab.cancel_touch()
  wait(1s)
  expect undone_count(tab) == 1 and not is_casting(tab)
}

test "a tapped bead's forecast stays until the next spell" {
  set_time_limit(120s)
  tab = open_room(:monday, 1)
  tab.resize(390, 800)
  tab.tap(css("#bead-14"))
  forecast = "1 rewind would undo 3 events, mending 2 accidents and losing nothing precious."
  expect tab.is_visible(forecast)
  tab.tap(button)
  expect not tab.is_visible(forecast)
}

// Whether the page can be scrolled to show both of these whole.
fn fit_together(tab: BrowserTab, one: Str, other: Str, window_height: Int) -> Bool {
  (a, b) = (tab.bounding_box(one), tab.bounding_box(other))
  max(a.y + a.height, b.y + b.height) - min(a.y, b.y) <= F64(window_height) and not a.overlaps(b)
}

test "a phone on its side shows the whole room and the button at once" {
  set_time_limit(120s)
  tab = open_room(:sunday, 1)
  tab.resize(844, 340)
  expect fit_together(tab, css(".stage"), button, 340)
}

test "upright or on its side, a screen shows the room with the button, and then with the verdict" {
  set_time_limit(180s)
  tab = open_room(:monday, 1)
  companion = each("#hold", ".result")
  if companion == ".result" { rewind(tab, "Cozy", count: 4) }
  for short in short_sides {
    for long in long_sides {
      for (width, height) in [(short, long), (long, short)] {
        tab.resize(width, height)
        expect not tab.overflows_horizontally(css("html"))
        expect tab.bounding_box(css(".stage")).width >= 280.0
        expect fit_together(tab, css(".stage"), css(companion), height)
      }
    }
  }
}

test "a phone on its side opens with the room and the button in sight, and so does each new round" {
  set_time_limit(120s)
  (width, height) = each((844, 390), (568, 320))
  tab = open_room(:sunday, 42, size: (width, height))
  expect out_of_sight(tab, width, height) == []
  for control in ["Restart", "New room"] {
    tab.click(control)
    expect out_of_sight(tab, width, height) == []
  }
}

test "a phone on its side shows the seconds left, the rewinds and par all through a round" {
  set_time_limit(180s)
  (width, height) = each((844, 390), (568, 320))
  tab = open_room(:sunday, 42, size: (width, height))
  for at, label in ["Cat", "Cat", "Supper", "Supper"] {
    rewind(tab, label)
    expect out_of_sight(tab, width, height) == []
    expect tab.texts(css(".rewinds")) == ["{(at + 1).with_noun("rewind", "rewinds")}, par 5"]
    expect tab.texts(role(:timer))[0].starts_with("He's home in ")
  }

  rewind(tab, "Candle")
  expect result_of(tab).starts_with("3 of 3 stars.") and tab.is_focused("On to Dusk")
  expect tab.texts(css(".rewinds")) == ["5 rewinds, par 5"]
}

test "the one clock is by the button on a phone, either way round, and in the ledger on a desktop" {
  set_time_limit(120s)
  tab = open_room(:monday, 1, size: (390, 844))
  for (width, height, home) in [
    (844, 390, ".console"), (568, 320, ".console"), (897, 512, ".console"), (390, 844, ".console"),
    (1280, 800, ".panel"),
  ] {
    tab.resize(width, height)
    expect tab.texts(role(:timer)).size == 1
    expect tab.texts(css("{home} [role=timer]")) == ["The wizard is 20 s away"]
  }
}

test "on any screen, however a room begins, it and the button are in sight" {
  set_time_limit(180s)
  (width, height) = each((568, 320), (897, 512), (897, 513), (667, 545), (320, 568), (1280, 800))
  tab = open_room(:monday, 1, size: (width, height))
  expect out_of_sight(tab, width, height) == []
  for control in ["Try again", "On to Tuesday"] {
    rewind(tab, "Cozy")
    tab.focus(control)
    scroll_to_bottom(tab)
    tab.press("enter")
    expect out_of_sight(tab, width, height) == []
  }

  for control in ["Sunday, 0 of 3 stars", "Restart", "New room"] {
    tab.focus(control)
    scroll_to_bottom(tab)
    tab.press("enter")
    expect out_of_sight(tab, width, height) == []
  }

  scroll_to_bottom(tab)
  tab.reload()
  expect out_of_sight(tab, width, height) == []
}

test "on the smallest phone, all ten can be chosen, and no label runs into the next" {
  set_time_limit(120s)
  tab = open_room(:monday, 1, size: (320, 568))
  for evening in Evening.all {
    tab.click("{evening.label}, 0 of 3 stars")
    expect tab.texts(css(".room"))[0].starts_with(evening.label)
    expect not tab.overflows_horizontally(css("html"))
    expect not tab.overflows_horizontally(css("#evening-{evening.name}"))
  }

  buttons = tab.bounding_boxes(css("nav button"))
  expect buttons.size == 10
  for at, box in buttons { expect not buttons[..at].any(other => other.overlaps(box)) }
}

test "a screen that has room for everything isn't scrolled" {
  set_time_limit(120s)
  (width, height) = each((390, 800), (1280, 800))
  tab = open_room(:sunday, 42, size: (width, height))
  tab.click("Restart")
  expect tab.bounding_box(css(".page")).y == 0.0
}

test "on the smallest phone, a favorite is chosen by touch, and the room is won around it" {
  set_time_limit(120s)
  tab = open_room(:dawn, 1, size: (320, 568))
  for label in ["Moonflower", "Candle", "Cozy"] {
    tab.tap(role(:tab, label))
    tab.tap("Favorite")
    expect not tab.overflows_horizontally(css("html"))
    expect 0.0 <= tab.bounding_box("Favorite").y < 568.0
  }

  expect hearts(tab) == ["the teapot", "the cozy", "your letter", "the bloom", "the crown"]
  for label in ["Teapot", "Broom", "Broom", "Owl"] { rewind(tab, label) }
  expect result_of(tab).starts_with("3 of 3 stars.")
  expect tab.texts(css("#unmade")) == ["To make again: the broom."]
}

test "on the smallest phone, the reason why a thing can't be the favorite is in sight" {
  set_time_limit(120s)
  tab = open_room(:dawn, 1, size: (320, 568))
  tab.tap(role(:tab, "Broom"))
  tab.tap("Favorite")
  sentence = tab.bounding_box(css("#refusal"))
  expect sentence.height > 0.0 and sentence.y + sentence.height <= 568.0
}

test "where the button is beside the caption, the clock's two figures don't run together" {
  set_time_limit(120s)
  tab = open_room(:sunday, 1, size: (667, 545), has_touch: true)
  timer = tab.bounding_box(role(:timer))
  expect tab.bounding_box(css(".rewinds")).x >= timer.x + timer.width + 10.0
}
