// Holding the button and letting go, by key, mouse and touch.
import test_tabs { BrowserTab, css, wait }

import ./player { await_wand, button, is_casting, open_room, rewind, undone_count }

with test_tabs

test "holding Space on the cozy undoes its loop and both accidents" {
  tab = open_room(:monday, 1)
  rewind(tab, "Cozy")
  expect undone_count(tab) == 3
}

test "the spell stops when the pointer is let go, even away from the button" {
  tab = open_room(:monday, 1)
  expect tab.texts(css(".targeted")) == ["Boots"]
  tab.point_at(button, 30, 20)
  tab.pointer_down()
  wait(700ms)
  tab.point_at(css("h1"), 5, 5)
  tab.pointer_up()
  wait(3s)
  expect undone_count(tab) == 1
}

test "Enter holds the button while it has the focus" {
  tab = open_room(:monday, 1)
  tab.focus(button)
  await_wand(tab, "Boots")
  tab.key_down("enter")
  wait(700ms)
  tab.key_up("enter")
  wait(3s)
  expect undone_count(tab) == 1
}

test "the right mouse button doesn't cast, and other keys neither cast nor let go" {
  tab = open_room(:monday, 1)
  tab.right_click(button)
  tab.press("a")
  expect tab.is_visible("The wizard is 20 s away")

  tab.key_down("space")
  tab.press("a")
  expect is_casting(tab)
}

test "a key that's still down from the last round doesn't cast in this one, or start the wizard" {
  key = each("space", "enter")
  tab = open_room(:monday, 1)
  tab.focus(button)
  tab.key_down(key)
  tab.click("Restart")
  tab.focus(button)
  tab.key_repeat(key)
  wait(1s)
  expect undone_count(tab) == 0 and tab.is_visible("The wizard is 20 s away")

  tab.key_up(key)
  tab.key_down(key)
  expect is_casting(tab)
}

test "leaving the tab lets go of the spell" {
  tab = open_room(:monday, 1)
  tab.key_down("space")
  expect is_casting(tab)
  tab.hide()
  tab.show()
  wait(2s)
  expect undone_count(tab) == 0
}

test "a second finger that brushes the button doesn't stop the spell" {
  set_time_limit(120s)
  tab = open_room(:monday, 1)
  tab.finger_down(button, 50, 20)
  tab.finger_down(button, 150, 20, finger: 2)
  tab.finger_up(finger: 2)
  wait(700ms)
  expect undone_count(tab) == 1
}

// A browser sends no pointerup until all of the mouse's buttons are up, but a mouseup for each.
test "letting go of the main mouse button stops the spell, though another is still down" {
  set_time_limit(120s)
  tab = open_room(:monday, 1)
  tab.point_at(button, 30, 20)
  tab.pointer_down()
  expect is_casting(tab)
  tab.fire_event(button, "mouseup")
  wait(700ms)
  expect undone_count(tab) == 0
}

type Input = space | enter | mouse | thumb | finger

fn push(tab: BrowserTab, input: Input) {
  match input {
    :space | :enter => {
      tab.focus(button)
      tab.key_down(input.name)
    }
    :mouse => {
      tab.point_at(button, 30, 20)
      tab.pointer_down()
    }
    :thumb => tab.finger_down(button, 50, 20)
    :finger => tab.finger_down(button, 150, 20, finger: 2)
  }
}

fn lift(tab: BrowserTab, input: Input) {
  match input {
    :space | :enter => tab.key_up(input.name)
    :mouse => tab.pointer_up()
    :thumb => tab.finger_up()
    :finger => tab.finger_up(finger: 2)
  }
}

test "with any two inputs down, in any order, the spell lasts until both are let go" {
  set_time_limit(180s)
  first = each(Input.all)
  tab = open_room(:monday, 1)
  for second in Input.all.filter(other => other != first) {
    for (sooner, later) in [(first, second), (second, first)] {
      push(tab, first)
      push(tab, second)
      lift(tab, sooner)
      expect is_casting(tab)
      lift(tab, later)
      expect not is_casting(tab)
    }
  }
}

test "a press that doesn't cast doesn't let go either" {
  set_time_limit(120s)
  tab = open_room(:monday, 1)
  push(tab, :space)
  tab.right_click(button)
  expect is_casting(tab)
  tab.press_in(css(".entry", text: "Thrown on the wheel"), "enter")
  expect is_casting(tab)
}

// The page may never hear that it was let go.
test "an input that was down before an interruption doesn't keep the next spell going" {
  set_time_limit(180s)
  stale = each(Input.enter, Input.thumb)
  tab = open_room(:monday, 1)
  push(tab, stale)
  match each("leave", "help", "restart") {
    "leave" => {
      tab.hide()
      tab.show()
    }
    "help" => {
      tab.click("How to play")
      tab.press("escape")
    }
    else => tab.click("Restart")
  }

  expect not is_casting(tab)
  push(tab, :space)
  expect is_casting(tab)
  lift(tab, :space)
  expect not is_casting(tab)
}

test "a touch that's interrupted lets go of the spell" {
  set_time_limit(120s)
  tab = open_room(:monday, 1)
  tab.resize(390, 800)
  tab.finger_down(button, 100, 20)
  wait(700ms)
  tab.cancel_touch()
  wait(1s)
  expect undone_count(tab) == 1 and not is_casting(tab)
}
