// What's in sight while the wizard walks.
import test_tabs { BrowserTab, css, role, wait }

import ./player { await_wand, off_screen, open_on_screen, result_of, rewind, undone_count }

with test_tabs

const button = "Hold to rewind"

fn out_of_sight(tab: BrowserTab, width: Int, height: Int) -> List<Text> {
  off_screen(tab, [".stage", "#hold", "[role=timer]"], width, height)
}

fn is_casting(tab: BrowserTab) -> Bool { tab.attribute(button, "aria-pressed") == "true" }

// Scrolls the page until a part is `y` pixels from the top of the screen, or as near as it can be.
fn scroll_until(tab: BrowserTab, part: Str, y: F64) {
  tab.hover(css(part))
  tab.scroll_by(css(part), 0.0, tab.bounding_box(css(part)).y - y)
}

test "a finger on the button after choosing a favorite brings the room back, and holds till it lifts" {
  set_time_limit(120s)
  tab = open_on_screen("/?evening=dawn&room=1", 320, 568, has_touch: true)
  tab.tap(role(:tab, "Cozy"))
  tab.tap("Favorite")
  scroll_until(tab, "#hold", 10.0)
  expect out_of_sight(tab, 320, 568).has(".stage")

  await_wand(tab, "Broom")
  tab.finger_down(button, 100, 20)
  expect out_of_sight(tab, 320, 568) == []
  wait(700ms)
  expect is_casting(tab) and undone_count(tab) > 0
  tab.finger_up()
  expect not is_casting(tab)

  tab.tap("Restart")
  for label in ["Teapot", "Broom", "Broom", "Owl"] { rewind(tab, label) }
  expect result_of(tab).starts_with("3 of 3 stars.")
}

test "turning the phone during a round keeps the room, the button and the seconds left in sight" {
  set_time_limit(120s)
  tab = open_on_screen("/?evening=sunday&room=42", 390, 844, has_touch: true)
  for (width, height) in [(844, 390), (390, 844)] {
    rewind(tab, "Cat")
    tab.resize(width, height)
    expect out_of_sight(tab, width, height) == []
  }

  for label in ["Supper", "Supper", "Candle"] { rewind(tab, label) }
  expect result_of(tab).starts_with("3 of 3 stars.")
}

test "a short upright phone shows the seconds left at the first press" {
  set_time_limit(120s)
  (width, height) = each((390, 664), (375, 553))
  tab = open_on_screen("/?evening=monday&room=1", width, height, has_touch: true)
  tab.finger_down(button, 100, 20)
  expect tab.texts(role(:timer)) == ["He's home in 20 s"]
  expect out_of_sight(tab, width, height) == []
}

test "in a short window, Space brings the room back from the histories" {
  set_time_limit(120s)
  (width, height) = each((1093, 500), (844, 390))
  tab = open_on_screen("/?evening=monday&room=1", width, height)
  tab.press_in("Favorite", "tab")
  expect tab.is_focused(css(".entry", text: "Thrown on the wheel"))
  tab.press("space")
  expect out_of_sight(tab, width, height) == []
}
