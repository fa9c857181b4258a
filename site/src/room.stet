// A room that's fit to be played.
import ./events { Event, fallout, stems_from }
import ./flaws { has_fair_flaws }
import ./things { Thing, housework }
import ./timeline { Timeline, goes_with_root }
import ./undoing { puts_right, spares_knitting_and_supper, spares_teapot, undone_after }
import ./verdict { has_teapot }

// `things` stand from left to right, and `plan` is a way to mend the room: rewind each in turn.
pub type Room {
  pub readonly things: List<Thing>,
  pub readonly start: Timeline,
  pub readonly plan: List<Thing>,
  pub readonly favorite: Thing?,
}
  claim @things.size > 0 and @start.undone.is_empty()
  claim is_shelved(@things, @start.events) and has_stakes(@start.events)
  claim has_precious_making(@start.events, :knitting)
    and has_precious_making(@start.events, :supper)
  claim if @favorite is some(thing) {
    @things.has(thing) and has_precious_making(@start.events, thing)
  }
  claim has_fair_flaws(@start.events)
  // Every room can be mended without touching the events marked as precious.
  claim puts_right(@start.events, [], @plan)
  // No room is won by doing nothing, and no plan loses the round by unmaking the teapot.
  claim @plan.size > 0 and spares_teapot(@start.events, undone_after(@start.events, [], @plan))
  // Nobody has to unravel the knitting or uncook the supper to make par.
  claim spares_knitting_and_supper(@start.events, undone_after(@start.events, [], @plan))
  // The wand can point at everything that the plan names.
  claim every thing in @plan { @things.has(thing) }

// The shelves hold just the things that have a history, and each of them once.
pub spec fn is_shelved(things: [Thing], past: [Event]) -> Bool {
  (every event in past { things.has(event.thing) })
    and (every thing in things {
      any event in past { event.thing == thing }
    })
    and (every place, thing in things { not things[..place].has(thing) })
}

// There's a smashed teapot to mend, and something precious to spare.
pub spec fn has_stakes(past: [Event]) -> Bool {
  (any event in past { event.thing == :teapot and event.kind == :accident(:smashed) })
    and (any event in past { event.heart is not none })
}

// Each step in the making of the thing has that thing's heart, or leads to it.
pub spec fn has_precious_making(past: [Event], thing: Thing) -> Bool {
  every step in 0..past.size {
    if past[step].thing == thing and past[step].kind == :making {
      any id in 0..past.size {
        past[id].thing == past[step].thing
          and past[id].heart is not none
          and stems_from(past, id, step)
      }
    }
  }
}

// This is the only way to make a Room, so the code that invents histories needs no proof.
pub fn Room.of(
  take things: List<Thing>,
  take start: Timeline,
  take plan: List<Thing>,
  favorite: Thing? = none,
) -> Room? {
  claim if result is some(room) {
    room.things == things
      and identical(room.start, start)
      and room.plan == plan
      and room.favorite == favorite
  }

  past = start.events
  if not past.any(event => event.thing == :teapot and event.kind == :accident(:smashed)) {
    return none
  }

  if not past.any(event => event.is_precious()) or not start.undone.is_empty() { return none }
  if not past.all(event => things.has(event.thing)) { return none }
  for place, thing in things {
    if things[..place].has(thing) or past.all(event => event.thing != thing) { return none }
  }

  if favorite is some(thing) and not things.has(thing) { return none }
  for step, event in past {
    needs_heart = event.kind == :making and must_stay_made(event.thing, favorite)
    if needs_heart and not leads_to_own_heart(past, step) { return none }
  }

  if not flaws.are_fair(past) { return none }
  if not plan.all(thing => things.has(thing)) { return none }
  end = start.after(plan)
  if not (end.is_mended() and end.is_unspoiled() and has_teapot(end)) { return none }

  // Unmaking the knitting or the supper would have lost its heart.
  prove every root in end.undone {
    every id in 0..past.size {
      if stems_from(past, id, root) { end.undone.has(id) }
    }
  } by {
    goes_with_root(end, id, root)
  }

  Room { things, start, plan, favorite }
}

// Whether unmaking this thing at all counts as losing something precious.
pub fn must_stay_made(thing: Thing, favorite: Thing?) -> Bool {
  claim result == (thing is :knitting | :supper or thing == favorite)

  housework.has(thing) or thing == favorite
}

fn leads_to_own_heart(past: [Event], step: Int) -> Bool {
  fallout(past, step).any(id => past[id].thing == past[step].thing and past[id].is_precious())
}
