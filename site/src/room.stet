// A room that's fit to be played.
import ./things { Thing }
import ./timeline { Timeline }

// `things` stand from left to right, and `plan` is a way to mend the room: rewind each in turn.
pub type Room {
  pub readonly things: List<Thing>,
  pub readonly start: Timeline,
  pub readonly plan: List<Thing>,
}
  claim @things.size > 0 and @start.undone.is_empty()
  // Every room can be mended without touching the events marked as precious.
  claim @start.after(@plan).is_mended() and @start.after(@plan).is_unspoiled()
  // The wand can point at everything that the plan names.
  claim every thing in @plan { @things.has(thing) }

// This is the only way to make a Room, so the code that invents histories and plans needs no proof.
pub fn Room.of(take things: List<Thing>, take start: Timeline, take plan: List<Thing>) -> Room? {
  if things.is_empty() or not start.undone.is_empty() { return none }
  if not plan.all(thing => things.has(thing)) { return none }

  end = start.after(plan)
  if not (end.is_mended() and end.is_unspoiled()) { return none }
  Room { things, start, plan }
}
