// The best stars: keeping them in the browser, and where a bare address then opens.
import test_tabs { css, open_tab }

import ./player { follow_answer, open_room, rewind, stars_shown }

with test_tabs

test "the best stars are kept, and the next visit opens at the first evening that isn't mended" {
  tab = open_room(:monday, 1)
  rewind(tab, "Cozy")
  tab.click("Try again")
  rewind(tab, "Cozy", count: 4)
  expect tab.is_visible("Mended, at a price")
  tab.close()

  later = open_tab("/")
  expect later.attribute(css("#evening-monday"), "aria-label") == "Monday, 3 of 3 stars"
  expect later.count(css("#evening-monday .earned")) == 3 and later.count(css("nav .earned")) == 3
  expect later.attribute(css("#evening-tuesday"), "aria-current") == "true"
}

test "two tabs that are open at once each save their stars, under the evening that was played" {
  set_time_limit(120s)
  one = open_room(:monday, 1)
  other = open_room(:tuesday, 9999)
  rewind(one, "Teapot")
  rewind(other, "Supper")
  rewind(one, "Supper")
  rewind(other, "Owl")
  for tab in [one, other, open_tab("/")] {
    expect stars_shown(tab) == [2, 3, 0, 0, 0, 0, 0, 0, 0, 0]
  }
}

test "the game goes on when what's saved is damaged" {
  tab = open_room(:monday, 1)
  tab.store(:local, "progress", "a small dragon")
  tab.reload()
  rewind(tab, "Cozy")
  expect tab.count(css("nav .earned")) == 3
}

test "a saved score that no round could earn is ignored, and the others are kept" {
  tab = open_room(:monday, 1)
  tab.store(:local, "progress", `{"best":{"monday":-1,"tuesday":99,"friday":2}}`)
  tab.visit("/")
  expect stars_shown(tab) == [0, 0, 0, 0, 2, 0, 0, 0, 0, 0]
  expect tab.attribute(css("nav [aria-current=true]"), "aria-label") == "Monday, 0 of 3 stars"
}

const perfect_week =
  `"monday":3,"tuesday":3,"wednesday":3,"thursday":3,"friday":3,"saturday":3,"sunday":3`

test "a week that was saved before the nights is kept, and a bare address goes on to Dusk" {
  tab = open_room(:monday, 1)
  tab.store(:local, "progress", "\{\"best\":\{{perfect_week}}}")
  tab.visit("/")
  expect tab.address().starts_with("/?evening=dusk&room=")
  expect stars_shown(tab) == [3, 3, 3, 3, 3, 3, 3, 0, 0, 0]

  follow_answer(tab)
  tab.visit("/")
  expect tab.address().starts_with("/?evening=midnight&room=")
  expect stars_shown(tab) == [3, 3, 3, 3, 3, 3, 3, 3, 0, 0]
}

test "once all ten have a star, a bare address opens Dawn" {
  tab = open_room(:monday, 1)
  tab.store(
    :local,
    "progress",
    "\{\"best\":\{{perfect_week},\"dusk\":1,\"midnight\":2,\"dawn\":1}}",
  )
  tab.visit("/")
  expect tab.address().starts_with("/?evening=dawn&room=")
}
