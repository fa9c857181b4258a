// What's in sight while the wizard walks.
import test_tabs { css, role, wait }

import ./player { await_wand, button, is_casting, open_room, result_of, rewind, undone_count }
import ./screen { long_sides, out_of_sight, scroll_until, short_sides }

with test_tabs

test "a finger on the button after choosing a favorite brings the room back, and holds till it lifts" {
  set_time_limit(120s)
  tab = open_room(:dawn, 1, size: (320, 568), has_touch: true)
  tab.tap(role(:tab, "Cozy"))
  tab.tap("Favorite")
  scroll_until(tab, "#hold", 10.0)
  expect out_of_sight(tab, 320, 568).has(".stage")

  await_wand(tab, "Broom")
  tab.finger_down(button, 100, 20)
  expect out_of_sight(tab, 320, 568) == []
  wait(700ms)
  expect is_casting(tab) and undone_count(tab) > 0
  tab.finger_up()
  expect not is_casting(tab)

  tab.tap("Restart")
  for label in ["Teapot", "Broom", "Broom", "Owl"] { rewind(tab, label) }
  expect result_of(tab).starts_with("3 of 3 stars.")
}

test "turning the phone during a round keeps the room, the button and the seconds left in sight" {
  set_time_limit(120s)
  tab = open_room(:sunday, 42, size: (390, 844), has_touch: true)
  for (width, height) in [(844, 390), (390, 844)] {
    rewind(tab, "Cat")
    tab.resize(width, height)
    expect out_of_sight(tab, width, height) == []
  }

  for label in ["Supper", "Supper", "Candle"] { rewind(tab, label) }
  expect result_of(tab).starts_with("3 of 3 stars.")
}

test "a short upright phone shows the seconds left at the first press" {
  set_time_limit(120s)
  (width, height) = each((390, 664), (375, 553))
  tab = open_room(:monday, 1, size: (width, height), has_touch: true)
  tab.finger_down(button, 100, 20)
  expect tab.texts(role(:timer)) == ["He's home in 20 s"]
  expect out_of_sight(tab, width, height) == []
}

test "in a short window, Space brings the room back from the histories" {
  set_time_limit(120s)
  (width, height) = each((1093, 500), (844, 390))
  tab = open_room(:monday, 1, size: (width, height))
  tab.press_in("Favorite", "tab")
  expect tab.is_focused(css(".entry", text: "Thrown on the wheel"))
  tab.press("space")
  expect out_of_sight(tab, width, height) == []
}

test "on any screen, however it's scrolled, a press or a turn shows all that's needed to play" {
  set_time_limit(180s)
  short = each(short_sides)
  tab = open_room(:sunday, 1, size: (1280, 800))
  for long in long_sides.filter(long => long > short) {
    tab.resize(short, long)
    for (width, height) in [(long, short), (short, long)] {
      scroll_until(tab, ".histories h3", 0.0)
      tab.resize(width, height)
      expect out_of_sight(tab, width, height) == []

      for far_end in ["h1", ".histories h3"] {
        scroll_until(tab, far_end, 0.0)
        tab.press("space")
        expect out_of_sight(tab, width, height) == []
      }
    }
  }
}

test "the button stays put all through a hold, whatever the caption reports, and holds through a turn" {
  set_time_limit(180s)
  (width, height) = each((320, 568), (568, 320), (568, 545), (897, 513))
  tab = open_room(:monday, 1, size: (width, height), has_touch: true)
  await_wand(tab, "Cozy")
  tab.finger_down(button, 100, 20)
  wait(200ms)
  pressed = tab.bounding_box(button)
  wait(1540ms)
  expect undone_count(tab) == 13
  expect (tab.bounding_box(button).y - pressed.y).abs() < 1.0
  expect out_of_sight(tab, width, height) == []

  tab.resize(height, width)
  expect is_casting(tab) and out_of_sight(tab, height, width) == []
}

// A phone's address bar changes the window's height as the page is scrolled.
test "between presses, and once the round is over, the page stays where it's scrolled" {
  set_time_limit(120s)
  tab = open_room(:monday, 1, size: (320, 620))
  tab.press("space")
  scroll_until(tab, "#hold", 10.0)
  scrolled = tab.bounding_box(css(".stage")).y
  wait(1s)
  tab.resize(320, 568)
  expect scrolled < 0.0 and tab.bounding_box(css(".stage")).y == scrolled

  rewind(tab, "Cozy")
  scroll_until(tab, ".histories h3", 0.0)
  tab.press("space")
  expect tab.bounding_box(css(".stage")).y < 0.0
}

test "a tap on the button doesn't also click what the page brings under the finger" {
  set_time_limit(120s)
  tab = open_room(:monday, 1, size: (320, 568), has_touch: true)
  scroll_until(tab, "#hold", 60.0)
  tab.finger_down(button, 152, 30)
  tab.finger_up()
  expect out_of_sight(tab, 320, 568) == [] and tab.count(css(".looked-at")) == 0
}
