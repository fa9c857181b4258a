test "the wool is spun, knitted and made into a cozy, each step depending on the last" {
  story = Story([:cozy])
  expect story.events.map(event => event.text)
    == ["Wool spun into yarn", "Knitted in stripes", "Sewn into a tea cozy"]
  expect story.events.map(event => event.causes) == [[], [0], [1]]
}

test "the shoelaces share the cozy's past, if the cozy is in the room" {
  var shared = Story([:boots, :cozy]), alone = Story([:boots])
  shared.add_keepsake(:boots)
  alone.add_keepsake(:boots)

  laces = Event { thing: :boots, kind: :keepsake, heart: "the shoelaces" }
  expect shared.events[5]
    == Event { ..laces, text: "Given new shoelaces, plaited from the cozy's yarn", causes: [4, 0] }
  expect alone.events[2] == Event { ..laces, text: "Given new shoelaces", causes: [1] }
}

test "as a story begins, the finished teapot is precious, and no other making is" {
  precious = Story(Thing.all).events.filter(event => event.is_precious())
  expect precious.map(event => event.text) == ["Glazed blue and fired"]
}

test "the knitting and the supper get a heart on their last step, unless they have a keepsake" {
  (kept, step, keepsake) = each(
    (Thing.knitting, "Simmered", "Knitted into Gran's birthday scarf"),
    (Thing.supper, "Cast on to the needles", "Topped with dumplings"),
  )
  var story = Story([:knitting, :supper, :owl])
  story.add_keepsake(kept)
  story.give_housework_hearts()
  expect story.events.filter(event => event.is_precious()).map(event => event.text)
    == [step, keepsake]
}

test "with everything in the room, every debt finds the step that it's owed to" {
  story = Story(Thing.all)
  for thing in Thing.all {
    history = events.history_of(story.events, thing)
    for at, step in lore.making_of(thing) {
      debt = step.debt else continue
      expect story.events[history[at]].causes.any(id => story.events[id].thing == debt.from)
    }
  }
}

test "a flaw takes the place of the second step, and keeps its causes and its debt" {
  var story = Story([:owl, :spellbook])
  expect story.add_flaw(:spellbook, "Filled with blots") == 3
  expect story.events[3] == Event {
    thing: :spellbook,
    kind: :making,
    text: "Filled with blots, with a quill from the owl",
    causes: [2, 1],
    is_flaw: true,
  }
}

test "an heirloom gives its heir a heart that depends on the step lent, and that names the lender" {
  heirloom = each(lore.night_heirlooms)
  var story = Story(Thing.all)
  story.add_heirloom(heirloom)
  keepsake = try story.events.last()
  expect keepsake.thing == heirloom.heir
    and keepsake.is_precious()
    and heirloom.heir != heirloom.debt.from
  expect keepsake.causes[1..]
    == [events.history_of(story.events, heirloom.debt.from)[heirloom.debt.step]]
  expect keepsake.text.contains(
    if heirloom.debt.from == :boots { "boot" } else { heirloom.debt.from.name }
  )
}
