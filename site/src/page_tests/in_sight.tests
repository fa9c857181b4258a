// What's in sight: the room, the button and the clock during play, and a forecast with its bead or
// line.
import test_tabs { css, role, wait }

import ../dealer
import ./player {
  await_wand, button, caption, foretold, is_casting, line, open_room, result_of, rewind,
  undone_count,
}
import ./screen { long_sides, obstacles, out_of_sight, scroll_to_bottom, scroll_until, short_sides }

with test_tabs

test "a finger on the button after choosing a favorite brings the room back, and holds till it lifts" {
  set_time_limit(120s)
  tab = open_room(:dawn, 1, size: (320, 568), has_touch: true)
  tab.tap(role(:tab, "Cozy"))
  tab.tap("Favorite")
  scroll_until(tab, "#hold", 10.0)
  expect out_of_sight(tab, 320, 568).has(".stage")

  await_wand(tab, "Broom")
  tab.finger_down(button, 100, 20)
  expect out_of_sight(tab, 320, 568) == []
  wait(700ms)
  expect is_casting(tab) and undone_count(tab) > 0
  tab.finger_up()
  expect not is_casting(tab)

  tab.tap("Restart")
  for label in ["Teapot", "Broom", "Broom", "Owl"] { rewind(tab, label) }
  expect result_of(tab).starts_with("3 of 3 stars.")
}

test "turning the phone during a round keeps the room, the button and the seconds left in sight" {
  set_time_limit(120s)
  tab = open_room(:sunday, 42, size: (390, 844), has_touch: true)
  for (width, height) in [(844, 390), (390, 844)] {
    rewind(tab, "Cat")
    tab.resize(width, height)
    expect out_of_sight(tab, width, height) == []
  }

  for label in ["Supper", "Supper", "Candle"] { rewind(tab, label) }
  expect result_of(tab).starts_with("3 of 3 stars.")
}

test "a short upright phone shows the seconds left at the first press" {
  set_time_limit(120s)
  (width, height) = each((390, 664), (375, 553))
  tab = open_room(:monday, 1, size: (width, height), has_touch: true)
  tab.finger_down(button, 100, 20)
  expect tab.texts(role(:timer)) == ["He's home in 20 s"]
  expect out_of_sight(tab, width, height) == []
}

test "in a short window, Space brings the room back from the histories" {
  set_time_limit(120s)
  (width, height) = each((1093, 500), (844, 390))
  tab = open_room(:monday, 1, size: (width, height))
  tab.press_in("Favorite", "tab")
  expect tab.is_focused(css(".entry", text: "Thrown on the wheel"))
  tab.press("space")
  expect out_of_sight(tab, width, height) == []
}

test "on any screen, however it's scrolled, a press or a turn shows all that's needed to play" {
  set_time_limit(180s)
  short = each(short_sides)
  tab = open_room(:sunday, 1, size: (1280, 800))
  for long in long_sides.filter(long => long > short) {
    tab.resize(short, long)
    for (width, height) in [(long, short), (short, long)] {
      scroll_until(tab, ".histories h3", 0.0)
      tab.resize(width, height)
      expect out_of_sight(tab, width, height) == []

      for far_end in ["h1", ".histories h3"] {
        scroll_until(tab, far_end, 0.0)
        tab.press("space")
        expect out_of_sight(tab, width, height) == []
      }
    }
  }
}

test "the button stays put all through a hold, whatever the caption reports, and holds through a turn" {
  set_time_limit(180s)
  (width, height) = each((320, 568), (568, 320), (568, 545), (897, 513))
  tab = open_room(:monday, 1, size: (width, height), has_touch: true)
  await_wand(tab, "Cozy")
  tab.finger_down(button, 100, 20)
  wait(200ms)
  pressed = tab.bounding_box(button)
  wait(1540ms)
  expect undone_count(tab) == 13
  expect (tab.bounding_box(button).y - pressed.y).abs() < 1.0
  expect out_of_sight(tab, width, height) == []

  tab.resize(height, width)
  expect is_casting(tab) and out_of_sight(tab, height, width) == []
}

// A phone's address bar changes the window's height as the page is scrolled.
test "between presses, and once the round is over, the page stays where it's scrolled" {
  set_time_limit(120s)
  tab = open_room(:monday, 1, size: (320, 620))
  tab.press("space")
  scroll_until(tab, "#hold", 10.0)
  scrolled = tab.bounding_box(css(".stage")).y
  wait(1s)
  tab.resize(320, 568)
  expect scrolled < 0.0 and tab.bounding_box(css(".stage")).y == scrolled

  rewind(tab, "Cozy")
  scroll_until(tab, ".histories h3", 0.0)
  tab.press("space")
  expect tab.bounding_box(css(".stage")).y < 0.0
}

test "a tap on the button doesn't also click what the page brings under the finger" {
  set_time_limit(120s)
  tab = open_room(:monday, 1, size: (320, 568), has_touch: true)
  scroll_until(tab, "#hold", 60.0)
  tab.finger_down(button, 152, 30)
  tab.finger_up()
  expect out_of_sight(tab, 320, 568) == [] and tab.count(css(".looked-at")) == 0
}

test "a phone on its side opens with the room and the button in sight, and so does each new round" {
  set_time_limit(120s)
  (width, height) = each((844, 390), (568, 320))
  tab = open_room(:sunday, 42, size: (width, height))
  expect out_of_sight(tab, width, height) == []
  for control in ["Restart", "New room"] {
    tab.click(control)
    expect out_of_sight(tab, width, height) == []
  }
}

test "a phone on its side shows the seconds left, the rewinds and par all through a round" {
  set_time_limit(180s)
  (width, height) = each((844, 390), (568, 320))
  tab = open_room(:sunday, 42, size: (width, height))
  for at, label in ["Cat", "Cat", "Supper", "Supper"] {
    rewind(tab, label)
    expect out_of_sight(tab, width, height) == []
    expect tab.texts(css(".rewinds")) == ["{(at + 1).with_noun("rewind", "rewinds")}, par 5"]
    expect tab.texts(role(:timer))[0].starts_with("He's home in ")
  }

  rewind(tab, "Candle")
  expect result_of(tab).starts_with("3 of 3 stars.") and tab.is_focused("On to Dusk")
  expect tab.texts(css(".rewinds")) == ["5 rewinds, par 5"]
}

test "on any screen, however a room begins, it and the button are in sight" {
  set_time_limit(180s)
  (width, height) = each((568, 320), (897, 512), (897, 513), (667, 545), (320, 568), (1280, 800))
  tab = open_room(:monday, 1, size: (width, height))
  expect out_of_sight(tab, width, height) == []
  for control in ["Try again", "On to Tuesday"] {
    rewind(tab, "Cozy")
    tab.focus(control)
    scroll_to_bottom(tab)
    tab.press("enter")
    expect out_of_sight(tab, width, height) == []
  }

  for control in ["Sunday, 0 of 3 stars", "Restart", "New room"] {
    tab.focus(control)
    scroll_to_bottom(tab)
    tab.press("enter")
    expect out_of_sight(tab, width, height) == []
  }

  scroll_to_bottom(tab)
  tab.reload()
  expect out_of_sight(tab, width, height) == []
}

test "a screen that has room for everything isn't scrolled" {
  set_time_limit(120s)
  (width, height) = each((390, 800), (1280, 800))
  tab = open_room(:sunday, 42, size: (width, height))
  tab.click("Restart")
  expect tab.bounding_box(css(".page")).y == 0.0
}

test "on the smallest phone, the reason why a thing can't be the favorite is in sight" {
  set_time_limit(120s)
  tab = open_room(:dawn, 1, size: (320, 568))
  tab.tap(role(:tab, "Broom"))
  tab.tap("Favorite")
  sentence = tab.bounding_box(css("#refusal"))
  expect sentence.height > 0.0 and sentence.y + sentence.height <= 568.0
}

test "in a short window, Tab shows a line together with its forecast" {
  set_time_limit(120s)
  (width, height) = each((1093, 500), (844, 390))
  tab = open_room(:monday, 1, size: (width, height))
  tab.press_in("Favorite", "tab")
  expect tab.is_focused(css(".entry", text: "Thrown on the wheel"))
  expect caption(tab)[1]
    == "3 rewinds would undo 3 events, mending 1 accident and losing the teapot."
  expect obstacles(tab, line(0), width, height) == []
}

// Event 7 of Sunday 16 has the longest forecast in Sunday's first 600 rooms.
test "on any screen, a long forecast is in sight with its bead or line at the top, middle or bottom" {
  set_time_limit(180s)
  short = each(short_sides)
  tab = open_room(:sunday, 16, size: (1280, 800))
  for long in [568, 896, 897].filter(long => long > short) {
    for (width, height) in [(short, long), (long, short)] {
      tab.resize(width, height)
      for chosen in [Text("#bead-7"), line(0)] {
        for y in [10, height / 2, height - 80] {
          scroll_until(tab, chosen, F64(y))
          tab.hover(css(chosen))
          expect obstacles(tab, chosen, width, height) == []
        }
      }
    }
  }

  expect caption(tab) == foretold(dealer.deal(:sunday, 16), 7)
}

test "a pinned forecast has nothing over it, and a tap, a turn or scrolling away takes it down" {
  set_time_limit(120s)
  tab = open_room(:monday, 1, size: (320, 568), has_touch: true)
  tab.tap(css("#bead-2"))
  pinned = tab.bounding_box(css(".at-top"))

  // This step fails if something else is at the point.
  for y in [10.0, pinned.height / 2.0, pinned.height - 10.0] {
    for x in [10.0, pinned.width - 10.0] { tab.point_at(css(".forecast"), x, y) }
  }

  match each("tap", "turn", "scroll") {
    "tap" => tab.tap(css(".forecast"))
    "turn" => tab.resize(568, 320)
    else => scroll_to_bottom(tab)
  }

  expect tab.count(css(".at-top, .at-bottom")) == 0
}
