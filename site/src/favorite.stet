// The one thing that the player may give a heart to.
import ./events { Event }
import ./room { Room }
import ./round { Round }
import ./solver
import ./things { Thing }
import ./timeline { Timeline }

pub type Refusal = too_late | absent | has_heart | has_flaw | has_to_go

// Both kinds of flaw get the same words, which mustn't tell which of them has to go.
pub table why_not(thing: Thing, refusal: Refusal) -> Text {
  _      | :too_late  => "After the first press, your favorite can't be changed until you begin again."
  _      | :absent    => "The {thing.name} isn't in this room."
  :boots | :has_heart => "The boots have a heart already."
  _      | :has_heart => "The {thing.name} has a heart already."
  _      | :has_flaw  => "There's a flaw in the making of the {thing.name}, and nothing flawed can have a heart."
  _      | :has_to_go => "This room can't be mended without unmaking the {thing.name}."
}

// Makes this thing the favorite in place of any other, or takes its heart off if it's that already.
pub fn toggled(played: Round, dealt: Room, thing: Thing) -> Round {
  require dealt.favorite is none and dealt.things == played.room.things

  // From the first press, the favorite can't be changed.
  claim if played.phase != :studying { fails }
  claim if succeeds {
    result.phase == :studying and identical(result.wand, played.wand)
  }

  // Taking the heart off gives back the very room that was dealt, with its par and its answer.
  claim if played.phase == :studying and played.room.favorite == thing {
    succeeds and identical(result.room, dealt)
  }

  // A heart that moves leaves nothing behind.
  claim if succeeds and played.room.favorite != thing {
    result.room.favorite == thing
      and gains_heart(dealt.start.events, thing, result.room.start.events)
  }

  if played.phase != :studying { fail Refusal.too_late }
  played.moved_to(if played.room.favorite == thing { dealt } else { favor(dealt, thing) })
}

// The room as it was dealt, but with a heart on this thing. The dealer's answer may have unmade it,
// so the room is solved again.
pub fn favor(dealt: Room, thing: Thing) -> Room {
  require dealt.favorite is none

  spec past = dealt.start.events
  claim if succeeds {
    result.favorite == thing
      and result.things == dealt.things
      and gains_heart(past, thing, result.start.events)
  }

  // Par is still the fewest rewinds, now that they have to spare the favorite too.
  claim if succeeds {
    every other: List<Thing> {
      if solver.solves(result.start, result.things, other) { other.size >= result.plan.size }
    }
  }

  // A thing with a heart or a flaw is refused. Any other that was made here is refused only if no
  // round could spare its heart.
  spec is_plain = every event in past {
    if event.thing == thing { event.heart is none and not event.is_flaw }
  }

  claim if not is_plain { fails }
  claim if is_plain and fails {
    every hearted: Timeline {
      if hearted.undone.is_empty() and gains_heart(past, thing, hearted.events) {
        every plan: List<Thing> {
          if solver.solves(hearted, dealt.things, plan) { plan.size > past.size }
        }
      }
    }
  }

  var events = copy dealt.start.events
  made = events.find_last_where(event => event.thing == thing and event.kind == :making)
    else fail Refusal.absent
  if events.any(event => event.thing == thing and event.is_precious()) { fail Refusal.has_heart }
  if events.any(event => event.thing == thing and event.is_flaw) { fail Refusal.has_flaw }

  events[made].heart = "the {thing.name}"
  start = Timeline.of(events) else panic("no cause has changed")

  // Each rewind undoes an event, so no round is longer than this.
  plan = solver.shortest_plan(start, dealt.things, start.events.size) else fail Refusal.has_to_go
  Room.of(dealt.things, start, plan, favorite: thing)
    else panic("the plan works, and each step of a making depends on the one before")
}

// The last step in the thing's making gets a heart that's named for it, and nothing else changes.
spec fn gains_heart(before: [Event], thing: Thing, now: [Event]) -> Bool {
  now.size == before.size and any made in 0..before.size {
    before[made].thing == thing
      and before[made].kind == :making
      and now[made] == Event { ..before[made], heart: "the {thing.name}" }
      and (every id in 0..before.size { id == made or now[id] == before[id] })
      and (every id in made + 1..before.size {
        before[id].thing != thing or before[id].kind != :making
      })
  }
}
