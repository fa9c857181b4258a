import codec
import sha256 { Sha256 }

import ./condition { Condition }
import ./events

test "a room's number decides it" {
  expect deal(:friday, 7) == deal(:friday, 7)
  expect deal(:friday, 7) != deal(:friday, 8)
}

// All that makes a room the puzzle that it is. The wording is left out, so that it can be polished.
fn outline(room: Room) -> List<Text> {
  past = room.start.events.map(event => {
    kind = match event.kind {
      :making => if event.is_flaw { "flaw" } else { "making" }
      :mischief => "mischief"
      :accident(harm) => harm.name
      :keepsake => "keepsake"
    }

    causes = event.causes.map(id => " <{id}").join("")
    "{event.thing.name} {kind}{if event.is_precious() { "*" } else { "" }}{causes}"
  })

  [room.things, room.plan].map(row => row.map(thing => thing.name).join(" ")) + past
}

// A digest of `count` rooms, numbered from `first`. slow/every_room.sh calls this too.
fn fingerprint(evening: Evening, first: Int, count: Int) -> Text {
  var hash = Sha256()
  for number in first..first + count { hash.add("{outline(deal(evening, number)).join(";")}\n") }
  codec.hex(hash.digest()[..6])
}

// People have sent each other these addresses. If this fails, their links now open other rooms, so
// mend the dealer and not the fingerprints.
test "the first and last twenty rooms of each evening are the ones that were published" {
  (evening, first, last) = each(
    (Evening.monday, "9a0629846aba", "f032efb38845"),
    (Evening.tuesday, "99aab2a6c5fb", "3cd15301ef7d"),
    (Evening.wednesday, "bbf6fb8e4a7d", "2eff93c61c84"),
    (Evening.thursday, "7394425d71b4", "6367c70d2003"),
    (Evening.friday, "8968bb0f0fc7", "24e49593c5ff"),
    (Evening.saturday, "a2a6bd92a3b9", "8a9ce1a9bfd0"),
    (Evening.sunday, "c9eb4b9188b2", "d0b860d801c8"),
    (Evening.dusk, "4f9b2d8e4aec", "8e99e460104e"),
    (Evening.midnight, "44b9ab9b87e9", "73ff7333b92b"),
    (Evening.dawn, "fc54ea5f26dd", "0c586b50ab08"),
  )
  expect fingerprint(evening, 1, 20) == first
  expect fingerprint(evening, 9980, 20) == last
}

test "on Monday the cozy snags the pot, and its wool is behind the laces, the knitting and the supper" (
  number: u16,
) {
  start = deal(:monday, number).start
  expect start.events.any(event => event.text == "Snagged and smashed by the cozy's loose loop")

  unspun = start.after([:cozy; 6])
  lost = unspun.undone.filter_map(id => unspun.events[id].heart)
  expect lost.sorted() == ["the knitting", "the shoelaces", "the supper"]
}

test "every room follows its recipe, and has a smashed teapot that's precious" {
  evening = each(Evening.all)
  recipe = evenings.recipe_for(evening)
  for number in 1..=12 {
    room = deal(evening, number)
    past = room.start.events
    expect Set.of(room.things).size == recipe.things and room.plan.size == recipe.par
    expect past.count(event => event.is_accident()) == recipe.accidents
    expect past.count(event => event.kind == :keepsake)
      == recipe.early + recipe.burying + recipe.lucky + recipe.must_go + recipe.must_stay
    expect past.any(event => event.thing == :teapot and event.kind == :accident(:smashed))
    expect past.any(event => event.heart == "the teapot")
    expect room.things.all(thing => 2 <= events.history_of(past, thing).size <= 6)
  }
}

// The page would hang while dealing from a recipe that could hardly ever be met.
test "each recipe comes out right at least once in a hundred drafts" {
  recipe = evenings.recipe_for(each(Evening.all))
  var rng = random.new(1), kept = 0
  for _ in 0..1000 {
    if draft(recipe, edit rng) is not none { kept += 1 }
  }

  expect kept >= 10
}

// In each of these, the supper has no dumplings, and uncooking it mends the room as soon as par.
test "the help's answer leaves the supper cooked" {
  (evening, number) = each((Evening.sunday, 93), (Evening.saturday, 14), (Evening.friday, 1624))
  room = deal(evening, number)
  expect Condition.of(room.start.after(room.plan), :supper).made
    == Condition.of(room.start, :supper).made
}
