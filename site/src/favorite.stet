// The one thing that the player may mark as too dear to lose.
import ./events { Event }
import ./room { Room }
import ./solver
import ./things { Thing }
import ./timeline { Timeline }

pub type Refusal = absent | has_heart | has_flaw | has_to_go

// The room as it was dealt, but with a heart on this thing. The dealer's answer may have unmade it,
// so the room is solved again.
pub fn favor(dealt: Room, thing: Thing) -> Room {
  require dealt.favorite is none

  spec past = dealt.start.events
  claim if succeeds {
    result.favorite == thing
      and result.things == dealt.things
      and gains_heart(past, thing, result.start.events)
  }

  // Par is still the fewest rewinds, now that they have to spare the favorite too.
  claim if succeeds {
    every other: List<Thing> {
      if solver.solves(result.start, result.things, other) { other.size >= result.plan.size }
    }
  }

  // Nothing gets a second heart, or a heart beside a flaw.
  claim if succeeds {
    every event in past {
      if event.thing == thing { event.treasure is none and not event.is_flaw }
    }
  }

  var events = copy dealt.start.events
  made = events.find_last_where(event => event.thing == thing and event.kind == :making)
    else fail Refusal.absent
  if events.any(event => event.thing == thing and event.is_precious()) { fail Refusal.has_heart }
  if events.any(event => event.thing == thing and event.is_flaw) { fail Refusal.has_flaw }

  events[made].treasure = "the {thing.name}"
  start = Timeline.of(events) else panic("no cause has changed")

  // Each rewind undoes an event, so no round is longer than this.
  plan = solver.shortest_plan(start, dealt.things, start.events.size) else fail Refusal.has_to_go
  Room.of(dealt.things, start, plan, favorite: thing)
    else panic("the plan works, and each step of a making depends on the one before")
}

// The last step in the thing's making gets a heart that's named for it, and nothing else changes.
spec fn gains_heart(before: [Event], thing: Thing, now: [Event]) -> Bool {
  now.size == before.size and any made in 0..before.size {
    before[made].thing == thing
      and before[made].kind == :making
      and now[made] == Event { ..before[made], treasure: "the {thing.name}" }
      and (every id in 0..before.size { id == made or now[id] == before[id] })
      and (every id in made + 1..before.size {
        before[id].thing != thing or before[id].kind != :making
      })
  }
}
