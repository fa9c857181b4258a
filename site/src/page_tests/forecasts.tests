import test_tabs { css, role, wait }

import ./player { await_wand, caption, line, open_room, opening_words, rewind, undone_count }

with test_tabs

test "a thing's history is told oldest first, with what's undone struck out" {
  tab = open_room(:monday, 1)
  expect tab.texts(css(".entry")) == [
    "Thrown on the wheel",
    "Glazed blue and fired",
    "Snagged and smashed by the cozy's loose loop",
  ]

  rewind(tab, "Boots")
  tab.click(role(:tab, "Boots"))
  expect tab.texts(css(".histories h3")) == ["Boots, once a piece of hide"]
  expect tab.texts(css(".entry span")) == ["Cut into soles", "Stitched into boots"]
  expect tab.texts(css(".entry del")) == ["Given new shoelaces, plaited from the cozy's yarn"]
}

test "pointing at a bead marks exactly the beads that rewinding to it then undoes" {
  set_time_limit(120s)
  tab = open_room(:monday, 1)
  tab.hover(css("#bead-2"))
  expect caption(tab) == [
    "Cozy: Wool spun into yarn",
    "4 rewinds would undo 13 events, mending 2 accidents and losing the supper, the knitting and the shoelaces.",
  ]

  ids = List.filled_by(17, id => id)
  marked = ids.filter(id => tab.count(css("#bead-{id}.doomed")) == 1)
  expect marked == [2, 3, 4, 5, 6, 9, 10, 11, 12, 13, 14, 15, 16]
  rewind(tab, "Cozy", count: 4)
  expect ids.filter(id => tab.count(css("#bead-{id}.undone")) == 1) == marked
}

test "the keyboard gets the same forecast" {
  set_time_limit(120s)
  tab = open_room(:monday, 1)
  tab.focus(css(".entry", text: "Glazed blue and fired"))
  expect tab.is_visible("2 rewinds would undo 2 events, mending 1 accident and losing the teapot.")
}

test "left alone, the beads show what the wand would undo next" {
  tab = open_room(:monday, 1)
  await_wand(tab, "Cozy")
  expect tab.count(css(".bead.doomed")) == 3 and tab.count(css(".thread.doomed")) == 2
}

test "the caption reports the last rewind" {
  tab = open_room(:monday, 1)
  rewind(tab, "Supper", count: 2)
  expect caption(tab) == [
    "Supper: Topped with dumplings",
    "That undid 1 event, mending nothing and losing the supper.",
  ]
}

test "an event that's being looked at isn't carried into a smaller room" {
  set_time_limit(120s)
  tab = open_room(:sunday, 1)
  tab.hover(css("#bead-35"))
  tab.press_in(css("#evening-monday"), "enter")
  expect tab.is_visible(opening_words)
  expect undone_count(tab) == 0
}

test "each bead has the shape of its sort" {
  tab = open_room(:monday, 1)
  expect ["making", "mischief", "accident", "precious"].map(sort => tab.count(css(".bead .{sort}")))
    == [10, 1, 2, 4]
  expect tab.count(css("#bead-1 .precious, #bead-14 .mischief, #bead-15 .accident")) == 3
}

test "the beam is drawn toward the thing that would be rewound" {
  tab = open_room(:monday, 1)
  wait(3s)

  // The supper is the fourth of five things, which stand 31 degrees apart.
  expect tab.texts(css(".targeted")) == ["Supper"]
  transform = tab.attribute(css(".beam"), "transform") else ""
  degrees = transform.replace("translate(500.0 590.0) rotate(", "").replace(")", "").to_float()
  expect degrees is some(drawn) and drawn.is_near(31.0, 2.0)
}

test "the ring is half closed halfway to the first rewind" {
  tab = open_room(:monday, 1)
  wait(100ms)
  expect tab.attribute(css(".filled"), "stroke-dasharray") == "0.00 1"
  tab.key_down("space")
  wait(250ms)
  expect tab.attribute(css(".filled"), "stroke-dasharray") == "0.48 1"
  expect tab.attribute(css(".charge"), "transform")
    == "{tab.attribute(css(".bead.doomed"), "transform") else ""} rotate(-90) scale(1 -1)"
}

test "a line that's been undone says so, and marks no bead as about to go" {
  set_time_limit(120s)
  tab = open_room(:monday, 1)
  rewind(tab, "Boots")
  tab.click(role(:tab, "Boots"))
  expect tab.count(css(".bead.doomed")) > 0
  tab.hover(css(line(2)))
  laces = "Boots: Given new shoelaces, plaited from the cozy's yarn"
  expect caption(tab) == [laces, "This has been undone, so it never happened."]
  expect tab.texts(css(".caption .undone")) == [laces] and tab.count(css(".bead.doomed")) == 0
}

test "once the round is over, a bead opens its history but gives no forecast" {
  set_time_limit(120s)
  tab = open_room(:monday, 1)
  for label in ["Teapot", "Supper"] { rewind(tab, label) }
  tab.hover(css("#bead-2"))
  expect tab.texts(css(".histories h3")) == ["Cozy, once a sheep"]
  expect tab.count(css(".forecast")) == 0 and not tab.screen().contains("would undo")
}

test "once the knitting is lost, a forecast loses nothing else precious, or names what else" {
  set_time_limit(120s)
  tab = open_room(:monday, 1)
  rewind(tab, "Knitting", count: 2)
  tab.hover(css("#bead-14"))
  expect caption(tab) == [
    "Cozy: Left with a loop hanging loose",
    "1 rewind would undo 3 events, mending 2 accidents and losing nothing else precious.",
  ]

  tab.hover(css("#bead-2"))
  expect caption(tab) == [
    "Cozy: Wool spun into yarn",
    "4 rewinds would undo 11 events, mending 2 accidents and losing the supper and the shoelaces.",
  ]
}

test "the caption goes back as the mouse leaves a bead, whose history stays open" {
  set_time_limit(120s)
  tab = open_room(:monday, 1)
  tab.hover(css("#bead-2"))
  expect caption(tab)[0] == "Cozy: Wool spun into yarn"
  tab.hover(css("h1"))
  expect tab.texts(css(".caption .heading")) == [opening_words]
  expect tab.texts(css(".histories h3")) == ["Cozy, once a sheep"]
}

test "the caption goes back as the focus leaves a line" {
  set_time_limit(120s)
  tab = open_room(:monday, 1)
  tab.press_in("Favorite", "tab")
  expect caption(tab)[0] == "Teapot: Thrown on the wheel"
  tab.press("shift+tab")
  expect tab.texts(css(".caption .heading")) == [opening_words]
  expect tab.texts(css(".histories h3")) == ["Teapot, once a lump of clay"]
}
