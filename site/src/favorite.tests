import ./condition { Condition }
import ./dealer
import ./evenings { Evening }
import ./verdict

test "the last step in the favorite's making gets a heart that's named for it" {
  dealt = dealer.deal(:monday, 1)
  room = favor(dealt, :cozy)
  changed = room.start.events.filter(event => not dealt.start.events.has(event))
  expect changed.map(event => (event.text, event.heart)) == [("Sewn into a tea cozy", "the cozy")]
  expect room.favorite == :cozy and room.plan == [:cozy]
}

test "a thing that isn't there, or has a heart on its making or on a keepsake, is refused" {
  dealt = dealer.deal(:monday, 1)
  expect favor(dealt, :owl) fails Refusal.absent
  expect favor(dealt, :teapot) fails Refusal.has_heart
  expect favor(dealt, :boots) fails Refusal.has_heart
}

// In Dawn 1, the broom's flaw must go and the candle's must stay.
test "both kinds of flaw are refused alike, so that trying doesn't tell them apart" {
  expect favor(dealer.deal(:dawn, 1), each(Thing.broom, Thing.candle)) fails Refusal.has_flaw
}

test "a thing whose making depends on the flaw that must go is refused" {
  (night, number, thing) = each(
    (Evening.dusk, 101, Thing.frog),
    (Evening.midnight, 91, Thing.owl),
    (Evening.dawn, 162, Thing.owl),
  )
  expect favor(dealer.deal(night, number), thing) fails Refusal.has_to_go
}

test "par goes up where every shortest answer unmade the favorite" {
  (evening, number, thing, par) = each(
    (Evening.thursday, 426, Thing.spellbook, 4),
    (Evening.sunday, 3638, Thing.frog, 6),
    (Evening.dusk, 249, Thing.spellbook, 4),
  )
  dealt = dealer.deal(evening, number)
  room = favor(dealt, thing)
  expect dealt.plan.size == par - 1 and room.plan.size == par
  expect verdict.judge(room.start.after(dealt.plan), par - 1, par) == :costly
  expect verdict.judge(room.start.after(room.plan), par, par) == :perfect
}

test "however it's played, a favorite that's unmade at all leaves one star at most" (
  number: u8,
  places: [u8; 20],
) {
  dealt = dealer.deal(each(Evening.tuesday, Evening.thursday), number)
  for thing in dealt.things {
    room = favor(dealt, thing) catch _ { continue }
    var now = room.start.after(room.plan)
    for place in places {
      now.rewind(room.things[Int(place) % room.things.size])
      if Condition.of(now, thing).made < Condition.of(room.start, thing).made {
        expect verdict.judge(now, 0, room.plan.size).stars <= 1
      }
    }
  }
}
