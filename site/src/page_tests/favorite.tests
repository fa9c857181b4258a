// Choosing a favorite, and playing around it.
import test_tabs { BrowserTab, css, open_tab, role, wait }

import ../evenings { Evening }
import ./player {
  caption, follow_answer, hearts, is_casting, open_room, result_of, rewind, toggle_favorite,
}

with test_tabs

const mondays_hearts: List<Text> = ["the teapot", "the supper", "the knitting", "the shoelaces"]

// The lines with a heart, in the history that's showing.
fn hearted_lines(tab: BrowserTab) -> List<Text> { tab.texts(css(".entry:has(.precious) span")) }

fn refusal(tab: BrowserTab) -> Text { tab.texts(css("#refusal")).join("") }

test "a favorite's heart is shown, listed and foretold, its stars count, and moving on drops it" {
  set_time_limit(120s)
  tab = open_room(:monday, 1)
  toggle_favorite(tab, "Cozy")
  expect hearted_lines(tab) == ["Sewn into a tea cozy"] and tab.count(css("#bead-4 .precious")) == 1
  expect hearts(tab).sorted() == (mondays_hearts + ["the cozy"]).sorted()
  expect tab.attribute("Favorite", "aria-pressed") == "true"
  expect tab.address() == "/?evening=monday&room=1&favorite=cozy"
  tab.hover(css(".entry", text: "Sewn into a tea cozy"))
  expect caption(tab)[1]
    == "2 rewinds would undo 4 events, mending 2 accidents and losing the cozy."

  rewind(tab, "Cozy")
  expect result_of(tab).starts_with("3 of 3 stars.")
  expect tab.attribute(css("#evening-monday"), "aria-label") == "Monday, 3 of 3 stars"
  tab.click("On to Tuesday")
  expect not hearts(tab).has("the cozy") and not tab.address().contains("favorite")
}

test "losing the favorite costs two stars, Try again keeps it, and the same button takes it off" {
  tab = open_room(:monday, 1)
  tab.visit("/?evening=monday&room=1&favorite=cozy")
  rewind(tab, "Cozy", count: 2)
  expect result_of(tab) == "1 of 3 stars. Mended, at a price. You lost the cozy."
  expect tab.texts(css("#unmade")) == ["To make again: the cozy."]
  tab.click("Favorite")
  expect refusal(tab) == too_late and result_of(tab).starts_with("1 of 3 stars.")

  tab.click("Try again")
  expect hearts(tab).has("the cozy") and tab.address().ends_with("&favorite=cozy")
  toggle_favorite(tab, "Cozy")
  expect hearts(tab) == mondays_hearts and tab.attribute("Favorite", "aria-pressed") == "false"
  expect tab.address() == "/?evening=monday&room=1"
  rewind(tab, "Cozy", count: 2)
  expect result_of(tab).starts_with("2 of 3 stars.")
}

test "a favorite is lost with another thing's making that it depended on" {
  set_time_limit(120s)
  tab = open_room(:tuesday, 34)
  toggle_favorite(tab, "Owl")
  tab.click(role(:tab, "Cozy"))
  tab.hover(css(".entry", text: "Knitted in stripes"))
  expect caption(tab)[1] == "3 rewinds would undo 7 events, mending 2 accidents and losing the owl."
  rewind(tab, "Cozy", count: 3)
  rewind(tab, "Moonflower")
  expect result_of(tab) == "1 of 3 stars. Mended, at a price. You lost the owl."
  expect tab.texts(css("#unmade")) == ["To make again: the owl and the cozy."]
}

fn press_until_focused(tab: BrowserTab, key: Str, target: Str) {
  for _ in 0..30 {
    if tab.is_focused(target) { return }
    tab.press(key)
  }

  panic("{key} never led to {target}")
}

fn show_by_keys(tab: BrowserTab, label: Str) {
  press_until_focused(tab, "tab", css("[role=tab][aria-selected=true]"))
  press_until_focused(tab, "right", role(:tab, label))
}

fn toggle_by_keys(tab: BrowserTab, label: Str) {
  show_by_keys(tab, label)
  press_until_focused(tab, "tab", "Favorite")
  tab.press("enter")
  expect tab.is_focused("Favorite")
}

test "the keyboard moves the heart, and is told why a thing can't have it" {
  tab = open_room(:wednesday, 1)
  usual = hearts(tab)
  toggle_by_keys(tab, "Frog")
  expect hearted_lines(tab) == ["Grew legs"]
  toggle_by_keys(tab, "Boots")
  expect hearted_lines(tab) == ["Stitched into boots"]
  toggle_by_keys(tab, "Owl")
  expect refusal(tab) == "The owl has a heart already."
  expect hearts(tab).filter(name => not usual.has(name)) == ["the boots"]

  show_by_keys(tab, "Frog")
  expect hearted_lines(tab) == [] and refusal(tab) == ""
  expect tab.texts(role(:timer))[0].starts_with("The wizard is ")
}

const too_late = "After the first press, your favorite can't be changed until you begin again."

test "the favorite is fixed from the first press until Restart, and New room drops it" {
  tab = open_room(:wednesday, 1)
  toggle_favorite(tab, "Boots")
  chosen = hearts(tab)
  rewind(tab, "Frog")
  for label in ["Frog", "Boots", "Teapot"] {
    toggle_favorite(tab, label)
    expect refusal(tab) == too_late and hearts(tab) == chosen
  }

  tab.click("Restart")
  expect hearts(tab) == chosen and chosen.has("the boots") and refusal(tab) == ""
  toggle_favorite(tab, "Frog")
  expect hearts(tab).has("the frog") and not hearts(tab).has("the boots")
  tab.click("New room")
  expect not hearts(tab).has("the frog") and not tab.address().contains("favorite")
}

test "Space on the button casts as it does anywhere, and a press that undoes nothing fixes the favorite" {
  tab = open_room(:monday, 1)
  tab.click(role(:tab, "Cozy"))
  tab.press_in("Favorite", "space")
  expect not is_casting(tab) and tab.is_focused("Favorite")
  tab.press("enter")
  expect refusal(tab) == too_late and hearts(tab) == mondays_hearts
}

test "choosing a favorite leaves the wand where it is" {
  tab = open_room(:monday, 1)
  wait(3s)
  toggle_favorite(tab, "Cozy")
  expect tab.texts(css(".targeted")) == ["Supper"]
}

test "the page says why a thing that's flawed, or that has to be unmade, can't be the favorite" {
  (evening, number, label, sentence) = each(
    (Evening.monday, 1, "Boots", "The boots have a heart already."),
    (
      Evening.dawn,
      1,
      "Candle",
      "There's a flaw in the making of the candle, and nothing flawed can have a heart.",
    ),
    (Evening.dusk, 101, "Frog", "This room can't be mended without unmaking the frog."),
  )
  tab = open_room(evening, number)
  usual = hearts(tab)
  toggle_favorite(tab, label)
  expect refusal(tab) == sentence and hearts(tab) == usual
}

// The wizard's walk gains a swing to and fro past six things, at 700 ms each.
test "where the favorite rules out a shortcut, par, the time and the answer all follow it" {
  tab = open_room(:dusk, 249)
  toggle_favorite(tab, "Spellbook")
  expect tab.is_visible("0 rewinds, par 4") and tab.is_visible("The wizard is 44 s away")
  follow_answer(tab)
  expect result_of(tab).ends_with("That took 4 rewinds, and can't be done in fewer.")

  tab.click("Try again")
  toggle_favorite(tab, "Spellbook")
  expect tab.is_visible("0 rewinds, par 3") and tab.is_visible("The wizard is 36 s away")
}

test "a thread to the favorite's heart turns gold" {
  tab = open_room(:tuesday, 17)
  gold = tab.count(css(".thread.golden"))
  toggle_favorite(tab, "Spellbook")
  expect tab.count(css(".thread.golden")) == gold + 1
}

test "the address gives a friend the same favorite and par, and it can be taken off there" {
  tab = open_room(:dusk, 249)
  toggle_favorite(tab, "Spellbook")
  friend = open_tab(tab.address(), browser: "phone")
  expect hearts(friend) == hearts(tab) and friend.is_visible("0 rewinds, par 4")
  toggle_favorite(friend, "Spellbook")
  expect not hearts(friend).has("the spellbook") and friend.is_visible("0 rewinds, par 3")
}

test "an address with a favorite that can't be had opens the room with none" {
  (room, name) = each(
    ("monday&room=1", "teapot"),
    ("monday&room=1", "owl"),
    ("monday&room=1", "dragon"),
    ("monday&room=1", ""),
    ("dawn&room=1", "candle"),
    ("dusk&room=101", "frog"),
  )
  tab = open_tab("/?evening={room}&favorite={name}")
  expect tab.address() == "/?evening={room}"
  expect hearts(tab) == hearts(open_tab("/?evening={room}"))
  if room.starts_with("monday") { expect hearts(tab) == mondays_hearts }
}

test "choosing another evening drops the favorite, and choosing the same one doesn't" {
  tab = open_tab("/?evening=monday&room=1&favorite=cozy")
  tab.click(css("#evening-monday"))
  expect hearts(tab).has("the cozy")
  tab.click(css("#evening-friday"))
  expect not hearts(tab).has("the cozy") and not tab.address().contains("favorite")
}

test "on the smallest phone, a favorite is chosen by touch, and the room is won around it" {
  set_time_limit(120s)
  tab = open_room(:dawn, 1, size: (320, 568))
  for label in ["Moonflower", "Candle", "Cozy"] {
    tab.tap(role(:tab, label))
    tab.tap("Favorite")
    expect not tab.overflows_horizontally(css("html"))
    expect 0.0 <= tab.bounding_box("Favorite").y < 568.0
  }

  expect hearts(tab) == ["the teapot", "the cozy", "your letter", "the bloom", "the crown"]
  for label in ["Teapot", "Broom", "Broom", "Owl"] { rewind(tab, label) }
  expect result_of(tab).starts_with("3 of 3 stars.")
  expect tab.texts(css("#unmade")) == ["To make again: the broom."]
}
