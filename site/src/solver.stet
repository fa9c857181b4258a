// Finds how to mend a room with the fewest rewinds.
import ./things { Thing }
import ./timeline { Timeline }

// Returns none if nothing of up to `limit` rewinds mends the room and spares all that's precious.
pub fn shortest_plan(start: Timeline, things: [Thing], limit: Int) -> List<Thing>? {
  if start.is_mended() { return List<Thing>() }

  var seen = Set<List<Int>>()
  var waiting = Deque<(Timeline, List<Thing>)>()
  waiting.push_back((start, []))
  while waiting.pop_front() is some((timeline, plan)) and plan.size < limit {
    for thing in things {
      next = timeline.after([thing])
      state = next.undone.sorted()
      if not next.is_unspoiled() or seen.has(state) { continue }
      if next.is_mended() { return plan + [thing] }
      seen.add(state)
      waiting.push_back((next, plan + [thing]))
    }
  }

  none
}
