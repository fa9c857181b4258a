// What the picture of the room shows: the things, the beads, the threads and the wand.
import test_tabs { BrowserTab, css, wait }

import ./player { await_wand, open_room, rewind, undone_count }

with test_tabs

test "the wand sweeps the room and undoes nothing by itself" {
  tab = open_room(:monday, 1)
  for label in ["Teapot", "Cozy", "Knitting", "Boots", "Supper"] { await_wand(tab, label) }
  expect tab.count(css(".bead")) == 17 and undone_count(tab) == 0
}

test "the teapot is drawn in pieces until its accident is undone" {
  tab = open_room(:monday, 1)
  expect tab.count(css("#shelf-teapot .smashed")) == 1
  rewind(tab, "Cozy")
  expect tab.count(css("#shelf-teapot .smashed")) == 0 and tab.count(css(".stage [data-harm]")) == 0
}

test "holding on too long turns the cozy into a sheep, and takes the laces but not the boots" {
  tab = open_room(:monday, 1)
  expect tab.count(css("#shelf-boots .keepsake")) == 2
  rewind(tab, "Cozy", count: 4)
  expect tab.attribute(css("#shelf-cozy .figure"), "data-made") == "0"
  expect tab.attribute(css("#shelf-boots .figure"), "data-made") == "2"
  expect tab.count(css("#shelf-boots .keepsake")) == 0
}

// In this room, event 14 is the loose loop, 15 the smash and 16 the supper's tangle.
test "a thread joins each cause to its effect, and is cut when the effect is undone" {
  tab = open_room(:monday, 1)
  expect tab.count(css(".thread")) == 5 and tab.count(css(".thread.trouble")) == 2

  path = tab.attribute(css("#thread-14-15 .line"), "d") else ""
  expect path.starts_with("M{bead_position(tab, 14)}Q") and path.ends_with(bead_position(tab, 15))

  rewind(tab, "Supper")
  expect tab.count(css(".cut")) == 1 and tab.count(css("#thread-14-16.cut")) == 1
}

test "each thread lies on a casing of its own, and its arrowhead lies over all the threads" {
  tab = open_room(:monday, 1)
  for thread in ["#thread-14-15", "#thread-14-16"] {
    expect tab.attribute(css("{thread} > .casing:first-child"), "d")
      == tab.attribute(css("{thread} > .line:last-child"), "d")
  }

  expect tab.count(css(".thread ~ .arrowhead")) == 5 and tab.count(css(".arrowhead ~ .thread")) == 0
  rewind(tab, "Supper")
  expect tab.count(css(".arrowhead")) == 4 and tab.count(css(".arrowhead.trouble")) == 1
}

fn bead_position(tab: BrowserTab, id: Int) -> Text {
  transform = tab.attribute(css("#bead-{id}"), "transform") else panic("every bead has a place")
  transform.replace("translate(", "").replace(")", "")
}

test "what's mended or lost is announced over the thing that it happened to" {
  tab = open_room(:monday, 1)
  rewind(tab, "Supper")
  expect tab.attribute(css(".notice"), "transform")
    == tab.attribute(css("#shelf-supper"), "transform")
  rewind(tab, "Knitting")
  expect tab.texts(css(".notice text")) == ["Un-tangled!", "Lost", "the knitting!"]
}

test "each bead has the shape of its sort" {
  tab = open_room(:monday, 1)
  expect ["making", "mischief", "accident", "precious"].map(sort => tab.count(css(".bead .{sort}")))
    == [10, 1, 2, 4]
  expect tab.count(css("#bead-1 .precious, #bead-14 .mischief, #bead-15 .accident")) == 3
}

test "the beam is drawn toward the thing that would be rewound" {
  tab = open_room(:monday, 1)
  wait(3s)

  // The supper is the fourth of five things, which stand 31 degrees apart.
  expect tab.texts(css(".targeted")) == ["Supper"]
  transform = tab.attribute(css(".beam"), "transform") else ""
  degrees = transform.replace("translate(500.0 590.0) rotate(", "").replace(")", "").to_float()
  expect degrees is some(drawn) and drawn.is_near(31.0, 2.0)
}

test "the ring is half closed halfway to the first rewind" {
  tab = open_room(:monday, 1)
  wait(100ms)
  expect tab.attribute(css(".filled"), "stroke-dasharray") == "0.00 1"
  tab.key_down("space")
  wait(250ms)
  expect tab.attribute(css(".filled"), "stroke-dasharray") == "0.48 1"
  expect tab.attribute(css(".charge"), "transform")
    == "{tab.attribute(css(".bead.doomed"), "transform") else ""} rotate(-90) scale(1 -1)"
}

test "left alone, the beads show what the wand would undo next" {
  tab = open_room(:monday, 1)
  await_wand(tab, "Cozy")
  expect tab.count(css(".bead.doomed")) == 3 and tab.count(css(".thread.doomed")) == 2
}

test "a flaw's threads are red to its accidents and mischief, and gold to a heart that shares it" {
  tab = open_room(:midnight, 1)
  expect [15, 16, 25].map(effect => tab.count(css("#thread-6-{effect}.trouble"))) == [1, 1, 0]
  expect [15, 16, 25].map(effect => tab.count(css("#thread-6-{effect}.golden"))) == [0, 0, 1]
}

// In Dawn 1, event 6 is the candle's flaw, 9 and 2 are the broom's and the cozy's first beads, 5 is
// the candle's, and 27 and 28 are the moonflower's and the frog's hearts.
test "the threads that end at a heart are gold, with their arrowheads, and no others are" {
  tab = open_room(:dawn, 1)
  expect tab.count(css("#thread-6-28.golden, #thread-9-27.golden")) == 2
  expect tab.count(css(".thread.golden")) == 2 and tab.count(css(".arrowhead.golden")) == 2
  expect tab.count(css("#thread-2-5:not(.golden):not(.trouble)")) == 1
}
