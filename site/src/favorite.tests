import ./condition { Condition }
import ./dealer
import ./evenings { Evening }
import ./model { clean_endings, hearts, set_of }
import ./nights { broken_flaw_rule }
import ./verdict

test "the last step in the favorite's making gets a heart that's named for it" {
  dealt = dealer.deal(:monday, 1)
  room = favor(dealt, :cozy)
  changed = room.start.events.filter(event => not dealt.start.events.has(event))
  expect changed.map(event => (event.text, event.heart)) == [("Sewn into a tea cozy", "the cozy")]
  expect room.favorite == :cozy and room.plan == [:cozy]
}

test "a thing that isn't there, or has a heart on its making or on a keepsake, is refused" {
  dealt = dealer.deal(:monday, 1)
  expect favor(dealt, :owl) fails Refusal.absent
  expect favor(dealt, :teapot) fails Refusal.has_heart
  expect favor(dealt, :boots) fails Refusal.has_heart
}

// In Dawn 1, the broom's flaw must go and the candle's must stay.
test "both kinds of flaw are refused alike, so that trying doesn't tell them apart" {
  expect favor(dealer.deal(:dawn, 1), each(Thing.broom, Thing.candle)) fails Refusal.has_flaw
}

test "a thing whose making depends on the flaw that must go is refused" {
  (night, number, thing) = each(
    (Evening.dusk, 101, Thing.frog),
    (Evening.midnight, 91, Thing.owl),
    (Evening.dawn, 162, Thing.owl),
  )
  expect favor(dealer.deal(night, number), thing) fails Refusal.has_to_go
}

test "par goes up where every shortest answer unmade the favorite" {
  (evening, number, thing, par) = each(
    (Evening.thursday, 426, Thing.spellbook, 4),
    (Evening.sunday, 3638, Thing.frog, 6),
    (Evening.dusk, 249, Thing.spellbook, 4),
  )
  dealt = dealer.deal(evening, number)
  room = favor(dealt, thing)
  expect dealt.plan.size == par - 1 and room.plan.size == par
  expect verdict.judge(room.start.after(dealt.plan), par - 1, par) == :costly
  expect verdict.judge(room.start.after(room.plan), par, par) == :perfect
}

test "however it's played, a favorite that's unmade at all leaves one star at most" (
  number: u8,
  places: [u8; 20],
) {
  dealt = dealer.deal(each(Evening.tuesday, Evening.thursday), number)
  for thing in dealt.things {
    room = favor(dealt, thing) catch _ { continue }
    var now = room.start.after(room.plan)
    for place in places {
      now.rewind(room.things[Int(place) % room.things.size])
      if Condition.of(now, thing).made < Condition.of(room.start, thing).made {
        expect verdict.judge(now, 0, room.plan.size).stars <= 1
      }
    }
  }
}

// The rest checks `favor` against the rules in README.md, by way of the model.

// The past with a heart on the last step of the thing's making.
fn with_heart(take past: List<Event>, thing: Thing) -> List<Event> {
  for id in reverse 0..past.size {
    if past[id].thing == thing and past[id].kind == :making {
      past[id].heart = "the {thing.name}"
      break
    }
  }

  past
}

fn expected_refusal(past: [Event], thing: Thing) -> Refusal? {
  own = set_of(past, event => event.thing == thing)
  if own == 0 { return :absent }
  if (own & hearts(past)) != 0 { return :has_heart }
  if (own & set_of(past, event => event.is_flaw)) != 0 { return :has_flaw }
  if clean_endings(with_heart(past, thing), 0).is_empty() { return :has_to_go }
  none
}

// Tries each of the twelve things as the favorite. slow/every_favorite.sh calls this too.
fn broken_favorite_rule(evening: Evening, number: Int) -> Text? {
  dealt = dealer.deal(evening, number)
  for thing in Thing.all {
    expected = expected_refusal(dealt.start.events, thing)
    room = favor(dealt, thing) catch refusal {
      if expected != refusal { return "{thing.name}: refused wrongly" }
      continue
    }

    if expected is not none { return "{thing.name}: not refused" }
    past = with_heart(dealt.start.events, thing)
    if room.start.events != past { return "{thing.name}: the heart" }
    par = room.plan.size
    if clean_endings(past, 0).first()?.1 != par { return "{thing.name}: par" }
    if par > dealt.plan.size + 1 { return "{thing.name}: par goes up by one at most" }
    if evening.is_night() and broken_flaw_rule(evening, past, par) is some(rule) {
      return "{thing.name}: {rule}"
    }
  }

  none
}

test "each favorite is refused or given its par as the model says, and the nights keep their rules" {
  expect broken_favorite_rule(each(Evening.all), each(1..=10)) is none
}

test "that holds in the rare rooms where a favorite raises par, or has to be unmade" {
  (evening, number) = each(
    (Evening.wednesday, 867),
    (Evening.saturday, 1445),
    (Evening.sunday, 3638),
    (Evening.dusk, 101),
    (Evening.dusk, 249),
    (Evening.midnight, 91),
    (Evening.midnight, 157),
    (Evening.dawn, 162),
  )
  expect broken_favorite_rule(evening, number) is none
}
