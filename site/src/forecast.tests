import ./condition { Condition }
import ./dealer
import ./evenings { Evening }
import ./favorite
import ./samples { dormouse, sewn, smashed, spun, tea_room, tea_time }

test "reaching a buried accident costs what lies on top of it" {
  outcome = rewinding_to(tea_time(), smashed)
  expect outcome.rewinds == 2 and outcome.undone == [dormouse, smashed]
  expect outcome.summary(tea_room()) == "2 events, mending 1 accident and losing the dormouse"
}

test "what's already undone isn't counted again" {
  outcome = rewinding_to(tea_time().after([:cozy]), spun)
  expect outcome.rewinds == 2
  expect outcome.summary(tea_room()) == "3 events, mending nothing and losing the shoelaces"
}

test "the last rewind is told apart from those before it" {
  expect last_rewind(tea_time(), []) is none
  expect last_rewind(tea_time(), [:cozy, :cozy])?.undone == [sewn]
}

fn has_unmade_precious(room: Room, now: Timeline) -> Bool {
  room.things
    .filter(thing => thing is :knitting | :supper or thing == room.favorite)
    .any(thing => Condition.of(now, thing).made < Condition.of(room.start, thing).made)
}

test "nobody who unmakes the knitting, the supper or the favorite is told that nothing precious is lost" (
  number: u8,
  places: [u8; 20],
) {
  dealt = dealer.deal(each(Evening.monday, Evening.tuesday, Evening.thursday), number)
  room = if each(false, true) {
    favorite.favor(dealt, :cozy) catch _ { dealt }
  } else {
    dealt
  }

  var now = copy room.start, rewound = List<Thing>()
  for place in places {
    thing = room.things[Int(place) % room.things.size]
    id = now.latest(thing) else continue
    foretold = rewinding_to(now, id)
    now.rewind(thing)
    rewound.push(thing)

    expect last_rewind(room.start, rewound) == foretold
    expect foretold.summary(room).contains("nothing precious")
      == (foretold.hearts.is_empty() and not has_unmade_precious(room, now))
  }
}
