import ./events

test "a room's number decides it" {
  expect deal(:friday, 7) == deal(:friday, 7)
  expect deal(:friday, 7) != deal(:friday, 8)
}

test "on Monday the cozy snags the pot, and its wool is behind the laces, the knitting and the supper" (
  number: u16,
) {
  start = deal(:monday, number).start
  expect start.events.any(event => event.text == "Snagged and smashed by the cozy's loose loop")

  unspun = start.after([:cozy; 6])
  lost = unspun.undone.filter_map(id => unspun.events[id].treasure)
  expect lost.sorted() == ["the knitting", "the shoelaces", "the supper"]
}

test "every room follows its recipe, and has a smashed teapot that's precious" {
  evening = each(Evening.all)
  recipe = evenings.recipe_for(evening)
  for number in 1..=12 {
    room = deal(evening, number)
    past = room.start.events
    expect Set.of(room.things).size == recipe.things and room.plan.size == recipe.par
    expect past.count(event => event.is_accident()) == recipe.accidents
    expect past.count(event => event.kind == :keepsake)
      == recipe.early + recipe.burying + recipe.lucky
    expect past.any(event => event.thing == :teapot and event.kind == :accident(:smashed))
    expect past.any(event => event.treasure == "the teapot")
    expect room.things.all(thing => 2 <= events.history_of(past, thing).size <= 6)
  }
}

// The page would hang while dealing from a recipe that could hardly ever be met.
test "each recipe comes out right at least once in a hundred drafts" {
  evening = each(Evening.all)
  var rng = random.new(1), kept = 0
  for _ in 0..1000 {
    if draft(evening, edit rng) is not none { kept += 1 }
  }

  expect kept >= 10
}
