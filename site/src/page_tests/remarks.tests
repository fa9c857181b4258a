// The wizard notices what was unmade.
import test_tabs { BrowserTab, css }

import ./player { open_room, result_of, rewind }

with test_tabs

// The sentence about what to make again, if there is one, and then the wizard's words.
fn noticed(tab: BrowserTab) -> List<Text> { tab.texts(css("#unmade")) + tab.texts(css(".speech")) }

test "unmaking the cozy and the owl costs no star, and he remarks on the one that's further left" {
  tab = open_room(:wednesday, 178)
  rewind(tab, "Cozy", count: 3)
  expect result_of(tab).starts_with("3 of 3 stars.")
  expect noticed(tab) == [
    "To make again: the cozy and the owl.",
    "How odd. Where I left the cozy, there's a ball of yarn.",
  ]
}

test "with one star he still asks after the supper, and with nothing unmade it's a quiet evening" {
  tab = open_room(:thursday, 173)
  rewind(tab, "Supper", count: 3)
  expect result_of(tab) == "1 of 3 stars. Mended, at a price. You lost the supper."
  expect noticed(tab)
    == ["To make again: the supper and the cat.", "Lovely tea. But whatever became of the supper?"]

  tab.click("Restart")
  for label in ["Spellbook", "Cat", "Cat"] { rewind(tab, label) }
  expect result_of(tab).starts_with("3 of 3 stars.")
  expect noticed(tab) == ["A quiet evening, I see. Put the kettle on, would you?"]
}

test "he remarks with two stars too, on just what's left of the thing" {
  tab = open_room(:monday, 1)
  rewind(tab, "Cozy", count: 2)
  expect result_of(tab).starts_with("2 of 3 stars.")
  expect noticed(tab)
    == ["To make again: the cozy.", "How odd. Where I left the cozy, there's a striped square."]
}

test "things are named as they stand, and not in the order that they were made or unmade" {
  tab = open_room(:monday, 1)
  expect tab.texts(css(".shelf")) == ["Boots", "Knitting", "Teapot", "Supper", "Cozy"]
  rewind(tab, "Knitting", count: 2)
  rewind(tab, "Boots", count: 2)
  rewind(tab, "Cozy", count: 2)
  expect tab.texts(css("#unmade")) == ["To make again: the boots, the knitting and the cozy."]
}

test "a round that earns no star lists nothing to make again" {
  tab = open_room(:monday, 1)
  rewind(tab, "Teapot", count: 2)
  expect noticed(tab) == ["Why is there wet clay where my teapot used to be?"]
}

test "with two stars and nothing unmade, he only notices the smell" {
  tab = open_room(:monday, 1)
  for label in ["Teapot", "Supper"] { rewind(tab, label) }
  expect result_of(tab).starts_with("2 of 3 stars.")
  expect noticed(tab) == ["All in order. Though it does smell of last Tuesday in here."]
}

test "when several hearts are lost, the result names them all, and he asks after the first" {
  tab = open_room(:monday, 1)
  rewind(tab, "Cozy", count: 4)
  expect result_of(tab)
    == "1 of 3 stars. Mended, at a price. You lost the supper, the knitting and the shoelaces."
  expect noticed(tab) == [
    "To make again: the knitting, the supper and the cozy.",
    "Lovely tea. But whatever became of the supper?",
  ]
}

test "he remarks on a thing whose flaw had to go" {
  tab = open_room(:dusk, 1)
  for label in ["Frog", "Frog", "Teapot"] { rewind(tab, label) }
  expect result_of(tab).starts_with("3 of 3 stars.")
  expect tab.texts(css(".speech")) == ["How odd. Where I left the frog, there's a tadpole."]
}
