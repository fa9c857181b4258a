// Finds how to mend a room with the fewest rewinds.
import ./distance { Puzzle, distance_from }
import ./things { Thing }
import ./timeline { Timeline }
import ./undoing { puts_right, undone_after, undone_after_one }

// Whether a plan rewinds only these things, and undoes every accident and nothing precious.
pub spec fn solves(start: Timeline, things: [Thing], plan: [Thing]) -> Bool {
  (every thing in plan { things.has(thing) }) and puts_right(start.events, start.undone, plan)
}

// Returns none if nothing of up to `limit` rewinds mends the room and spares all that's precious.
pub fn shortest_plan(start: Timeline, things: [Thing], limit: Int) -> List<Thing>? {
  require limit >= 0
  claim if result is some(found) { solves(start, things, found) and found.size <= limit }
  claim every other: List<Thing> {
    if solves(start, things, other) and other.size <= limit {
      result is some(found) and found.size <= other.size
    }
  }

  spec puzzle = Puzzle { events: start.events, things, limit }
  spec best = distance_from(puzzle, start.undone)
  prove every other: List<Thing> {
    if solves(start, things, other) { best <= other.size }
  } by {
    distance.no_plan_is_shorter(puzzle, start.undone, other)
  }

  if not start.is_unspoiled() { return none }
  if start.is_mended() { return List<Thing>() }

  var seen = Set<List<Int>>()
  var waiting = Deque<(Timeline, List<Thing>)>()
  waiting.push_back((start, []))
  while waiting.pop_front() is some((timeline, plan)) and plan.size < limit {
    invariant every entry in waiting.items() { is_underway(puzzle, start, entry.0, entry.1) }
    invariant is_shortest_first(waiting.items())

    // Skipping what's been seen loses nothing, since something as near to the end is waiting.
    invariant every state in seen {
      distance_from(puzzle, state) > limit
        or has_within(puzzle, waiting.items(), distance_from(puzzle, state))
    }

    // Something that's waiting can still be finished as soon as the best plan can.
    invariant best > limit or can_make(puzzle, waiting.items(), best)

    // The entry that was just taken counts as waiting, until one that's nearer the end is.
    spec here = distance_from(puzzle, timeline.undone)
    for at, thing in things {
      invariant every entry in waiting.items() { is_underway(puzzle, start, entry.0, entry.1) }
      invariant every entry in waiting.items() { plan.size <= entry.1.size <= plan.size + 1 }
      invariant every state in seen {
        distance_from(puzzle, state) >= here
          or has_within(puzzle, waiting.items(), distance_from(puzzle, state))
      }

      invariant best > limit or plan.size + here <= best or can_make(puzzle, waiting.items(), best)
      invariant has_within(puzzle, waiting.items(), here - 1) or every tried in things[..at] {
        distance_from(puzzle, undone_after_one(puzzle.events, timeline.undone, tried)) >= here
      }

      next = timeline.after([thing])
      state = next.undone.sorted()
      prove next.undone == undone_after_one(puzzle.events, timeline.undone, thing)
      prove next.undone == undone_after(puzzle.events, start.undone, plan + [thing])
      proof distance.order_is_ignored(puzzle, next.undone, state)
      if not next.is_unspoiled() or seen.has(state) { continue }
      if next.is_mended() { return plan + [thing] }
      seen.add(state)
      waiting.push_back((next, plan + [thing]))
    }

    proof distance.some_rewind_gets_nearer(puzzle, timeline.undone)
  }

  none
}

// The plan leads from the start to this timeline, and hasn't finished the job.
spec fn is_underway(puzzle: Puzzle, start: Timeline, timeline: Timeline, plan: [Thing]) -> Bool {
  identical(timeline.events, start.events)
    and timeline.undone == undone_after(puzzle.events, start.undone, plan)
    and (every thing in plan { puzzle.things.has(thing) })
    and distance_from(puzzle, timeline.undone) > 0
}

spec fn is_shortest_first(waiting: [(Timeline, List<Thing>)]) -> Bool {
  every later in 0..waiting.size {
    every earlier in 0..later {
      waiting[earlier].1.size <= waiting[later].1.size <= waiting[earlier].1.size + 1
    }
  }
}

// Whether something that's waiting needs no more than `count` further rewinds.
spec fn has_within(puzzle: Puzzle, waiting: [(Timeline, List<Thing>)], count: Int) -> Bool {
  any entry in waiting { distance_from(puzzle, entry.0.undone) <= count }
}

// Whether something that's waiting can be finished with no more than `total` rewinds in all.
spec fn can_make(puzzle: Puzzle, waiting: [(Timeline, List<Thing>)], total: Int) -> Bool {
  any entry in waiting {
    entry.1.size + distance_from(puzzle, entry.0.undone) <= total
  }
}
