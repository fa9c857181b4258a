// The undo spell itself. No other file can change which events are undone.
import ./events { Event, causes_come_first, fallout, stems_from }
import ./things { Thing }
import ./undoing {
  newest_standing, spares_making, spares_precious, undoes_accidents, undone_after, undone_after_one,
}

// `undone` gets an entry each time that an event is undone.
pub type Timeline { pub readonly events: List<Event>, pub readonly undone: List<Int> }
  claim causes_come_first(@events)
  claim every id in @undone { 0 <= id < @events.size }
  // No event is undone twice.
  claim every later in 0..@undone.size {
    every earlier in 0..later { @undone[earlier] != @undone[later] }
  }
  // Nothing is left standing once one of its causes has gone.
  claim every id in 0..@events.size {
    every cause in @events[id].causes {
      if @undone.has(cause) { @undone.has(id) }
    }
  }

// Returns none if an event names a cause that didn't come before it.
pub fn Timeline.of(take events: List<Event>) -> Timeline? {
  claim (result is not none) == causes_come_first(events)
  claim if result is some(timeline) { timeline.events == events and timeline.undone.is_empty() }

  for id, event in events {
    if not event.causes.all(cause => 0 <= cause < id) { return none }
  }

  Timeline { events, undone: [] }
}

// Whatever stems from an undone event has gone with it.
pub proof fn goes_with_root(timeline: Timeline, id: Int, root: Int) {
  require stems_from(timeline.events, id, root) and timeline.undone.has(root)
  decreases id
  claim timeline.undone.has(id)

  prove every cause in timeline.events[id].causes {
    if stems_from(timeline.events, cause, root) { timeline.undone.has(cause) }
  } by {
    goes_with_root(timeline, cause, root)
  }
}

pub fn Timeline.stands(self, id: Int) -> Bool { not @undone.has(id) }

// The newest event of this thing's that still stands, which is the next that the wand would undo.
pub fn Timeline.latest(self, thing: Thing) -> Int? {
  claim result == newest_standing(@events, @undone, thing)
  claim if result is some(id) {
    0 <= id < @events.size and @events[id].thing == thing and @stands(id)
  }

  claim every id in (result else -1) + 1..@events.size {
    @events[id].thing != thing or not @stands(id)
  }

  for id, event in reverse @events {
    if event.thing == thing and @stands(id) { return id }
  }

  none
}

// Rewinds a thing by one event.
pub fn Timeline.rewind(edit self, thing: Thing) {
  claim identical(@events, old @events)
  claim @undone == undone_after_one(@events, old @undone, thing)
  claim if old @latest(thing) is none { identical(self, old self) }

  // Undoing an event also undoes everything that depended on it, and nothing else.
  claim if old @latest(thing) is some(root) {
    every id: Int {
      @undone.has(id) == ((old @undone).has(id) or stems_from(@events, id, root))
    }
  }

  // The spell never reaches back past the event that it struck, and that event does go.
  claim if old @latest(thing) is some(root) {
    @undone.has(root) and (every id in 0..root { @undone.has(id) == (old @undone).has(id) })
  }

  // The record is only ever added to, so it can't hide an event that was undone twice.
  claim @undone.size >= old @undone.size and @undone[..old @undone.size] == old @undone

  root = @latest(thing) else return
  doomed = fallout(@events, root)
  for at, id in doomed {
    invariant @undone == old @undone + doomed[..at].filter(other => not (old @undone).has(other))
    invariant every other: Int {
      @undone.has(other) == ((old @undone).has(other) or doomed[..at].has(other))
    }

    if not @undone.has(id) { @undone.push(id) }
  }
}

// How things would be after rewinding each of these in turn.
pub fn Timeline.after(self, rewinds: [Thing]) -> Timeline {
  claim never panics
  claim terminates
  claim identical(result.events, @events)
  claim result.undone == undone_after(@events, @undone, rewinds)

  // Nothing comes back, and nothing goes unless it stems from an event of a thing that was rewound.
  claim @undone.is_prefix_of(result.undone)
  claim every id in result.undone {
    @undone.has(id) or any root in 0..@events.size {
      rewinds.has(@events[root].thing) and stems_from(@events, id, root)
    }
  }

  var later = self
  for thing in rewinds { later.rewind(thing) }
  later
}

// The things that have had any step in their making undone, once for each such step.
pub fn Timeline.unmade(self) -> List<Thing> {
  claim every thing: Thing {
    result.has(thing) == not spares_making(@events, @undone, thing)
  }

  @undone.filter(id => @events[id].kind == :making).map(id => @events[id].thing)
}

// Whether every accident has been undone.
pub fn Timeline.is_mended(self) -> Bool {
  claim result == undoes_accidents(@events, @undone)

  for id, event in @events {
    if event.is_accident() and @stands(id) { return false }
  }

  true
}

// Whether every precious event still stands.
pub fn Timeline.is_unspoiled(self) -> Bool {
  claim result == spares_precious(@events, @undone)

  @undone.all(id => not @events[id].is_precious())
}
