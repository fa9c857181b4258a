import test_tabs { BrowserTab, css, wait }

import ./player { await_wand, button, is_casting, open_room, rewind, undone_count }

with test_tabs

test "the wand sweeps the room and undoes nothing by itself" {
  tab = open_room(:monday, 1)
  for label in ["Teapot", "Cozy", "Knitting", "Boots", "Supper"] { await_wand(tab, label) }
  expect tab.count(css(".bead")) == 17 and undone_count(tab) == 0
}

test "holding Space on the cozy undoes its loop and both accidents" {
  tab = open_room(:monday, 1)
  rewind(tab, "Cozy")
  expect undone_count(tab) == 3
}

test "the spell stops when the pointer is let go, even away from the button" {
  tab = open_room(:monday, 1)
  expect tab.texts(css(".targeted")) == ["Boots"]
  tab.point_at(button, 30, 20)
  tab.pointer_down()
  wait(700ms)
  tab.point_at(css("h1"), 5, 5)
  tab.pointer_up()
  wait(3s)
  expect undone_count(tab) == 1
}

test "Enter holds the button while it has the focus" {
  tab = open_room(:monday, 1)
  tab.focus(button)
  await_wand(tab, "Boots")
  tab.key_down("enter")
  wait(700ms)
  tab.key_up("enter")
  wait(3s)
  expect undone_count(tab) == 1
}

test "the right mouse button doesn't cast, and other keys neither cast nor let go" {
  tab = open_room(:monday, 1)
  tab.right_click(button)
  tab.press("a")
  expect tab.is_visible("The wizard is 20 s away")

  tab.key_down("space")
  tab.press("a")
  expect is_casting(tab)
}

test "a key that's still down from the last round doesn't cast in this one, or start the wizard" {
  key = each("space", "enter")
  tab = open_room(:monday, 1)
  tab.focus(button)
  tab.key_down(key)
  tab.click("Restart")
  tab.focus(button)
  tab.key_repeat(key)
  wait(1s)
  expect undone_count(tab) == 0 and tab.is_visible("The wizard is 20 s away")

  tab.key_up(key)
  tab.key_down(key)
  expect is_casting(tab)
}

test "the teapot is drawn in pieces until its accident is undone" {
  tab = open_room(:monday, 1)
  expect tab.count(css("#shelf-teapot .smashed")) == 1
  rewind(tab, "Cozy")
  expect tab.count(css("#shelf-teapot .smashed")) == 0 and tab.count(css(".stage [data-harm]")) == 0
}

test "holding on too long turns the cozy into a sheep, and takes the laces but not the boots" {
  tab = open_room(:monday, 1)
  expect tab.count(css("#shelf-boots .keepsake")) == 2
  rewind(tab, "Cozy", count: 4)
  expect tab.attribute(css("#shelf-cozy .figure"), "data-made") == "0"
  expect tab.attribute(css("#shelf-boots .figure"), "data-made") == "2"
  expect tab.count(css("#shelf-boots .keepsake")) == 0
}

// In this room, event 14 is the loose loop, 15 the smash and 16 the supper's tangle.
test "a thread joins each cause to its effect, and is cut when the effect is undone" {
  tab = open_room(:monday, 1)
  expect tab.count(css(".thread")) == 5 and tab.count(css(".thread.trouble")) == 2

  path = tab.attribute(css("#thread-14-15 .line"), "d") else ""
  expect path.starts_with("M{bead_position(tab, 14)}Q") and path.ends_with(bead_position(tab, 15))

  rewind(tab, "Supper")
  expect tab.count(css(".cut")) == 1 and tab.count(css("#thread-14-16.cut")) == 1
}

test "each thread lies on a casing of its own, and its arrowhead lies over all the threads" {
  tab = open_room(:monday, 1)
  for thread in ["#thread-14-15", "#thread-14-16"] {
    expect tab.attribute(css("{thread} > .casing:first-child"), "d")
      == tab.attribute(css("{thread} > .line:last-child"), "d")
  }

  expect tab.count(css(".thread ~ .arrowhead")) == 5 and tab.count(css(".arrowhead ~ .thread")) == 0
  rewind(tab, "Supper")
  expect tab.count(css(".arrowhead")) == 4 and tab.count(css(".arrowhead.trouble")) == 1
}

fn bead_position(tab: BrowserTab, id: Int) -> Text {
  transform = tab.attribute(css("#bead-{id}"), "transform") else panic("every bead has a place")
  transform.replace("translate(", "").replace(")", "")
}

test "what's mended or lost is announced over the thing that it happened to" {
  tab = open_room(:monday, 1)
  rewind(tab, "Supper")
  expect tab.attribute(css(".notice"), "transform")
    == tab.attribute(css("#shelf-supper"), "transform")
  rewind(tab, "Knitting")
  expect tab.texts(css(".notice text")) == ["Un-tangled!", "Lost", "the knitting!"]
}

test "muting lasts through a reload, and a round can be played with the sound on" {
  set_time_limit(120s)
  tab = open_room(:monday, 1)
  tab.click("Unmute")
  rewind(tab, "Cozy", count: 4)
  expect tab.is_visible("Mended, at a price")

  tab.click("Mute")
  tab.reload()
  tab.click("Unmute")
  expect tab.is_visible("Mute")
}

test "leaving the tab lets go of the spell" {
  tab = open_room(:monday, 1)
  tab.key_down("space")
  expect is_casting(tab)
  tab.hide()
  tab.show()
  wait(2s)
  expect undone_count(tab) == 0
}

test "clicking about at random breaks nothing" {
  set_time_limit(120s)
  open_room(:wednesday, 1).run_random_steps(40)
}
