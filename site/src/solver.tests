import ./events { Event }
import ./samples { tea_time }

const shelf: List<Thing> = [:teapot, :boots, :cozy]

test "it goes for the cause of an accident that lies under a keepsake" {
  expect shortest_plan(tea_time(), shelf, 4) == [:cozy]
  expect shortest_plan(tea_time(), [:teapot, :boots], 4) is none
  expect shortest_plan(tea_time(), shelf, 0) is none
}

// Tries every sequence of exactly this many rewinds.
fn can_mend_in(timeline: Timeline, rewinds: Int) -> Bool {
  if rewinds == 0 { return timeline.is_mended() and timeline.is_unspoiled() }
  shelf.any(thing => can_mend_in(timeline.after([thing]), rewinds - 1))
}

test "no plan is shorter than the one found" (drafts: [(u8, u8, u8?); 9]) {
  var events = List<Event>()
  for (owner, sort, cause) in drafts {
    var event = Event { thing: shelf[owner % 3], kind: :making }
    if sort % 3 == 0 {
      event.kind = :accident(:singed)
    } else if sort % 7 == 1 {
      event.treasure = "it"
    }

    if cause is some(pick) and events.size > 0 { event.causes.push(Int(pick) % events.size) }
    events.push(event)
  }

  start = Timeline.of(events) else panic("each cause is an earlier id")
  plan = shortest_plan(start, shelf, 4)
  expect plan.map(found => Int(found.size))
    == [0, 1, 2, 3, 4].first_where(n => can_mend_in(start, n))
  if plan is some(found) {
    expect start.after(found).is_mended() and start.after(found).is_unspoiled()
  }
}
