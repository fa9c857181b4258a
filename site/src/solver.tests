import ./dealer
import ./evenings { Evening }
import ./events { Event }
import ./samples { tea_time }

const shelf: List<Thing> = [:teapot, :boots, :cozy]

test "it goes for the cause of an accident that lies under a keepsake" {
  expect shortest_plan(tea_time(), shelf, 4) == [:cozy]
  expect shortest_plan(tea_time(), [:teapot, :boots], 4) is none
  expect shortest_plan(tea_time(), shelf, 0) is none
}

test "there's no plan once something precious is lost, even if no accident is left" {
  expect shortest_plan(tea_time().after([:cozy]), shelf, 4) == []
  expect shortest_plan(tea_time().after([:cozy, :cozy, :cozy]), shelf, 4) is none
}

// Tries every sequence of exactly this many rewinds.
fn can_mend_in(timeline: Timeline, things: [Thing], rewinds: Int) -> Bool {
  if rewinds == 0 { return timeline.is_mended() and timeline.is_unspoiled() }
  things.any(thing => can_mend_in(timeline.after([thing]), things, rewinds - 1))
}

test "no plan is shorter than the one found" (drafts: [(u8, u8, u8?); 9]) {
  var events = List<Event>()
  for (owner, sort, cause) in drafts {
    var event = Event { thing: shelf[owner % 3], kind: :making }
    if sort % 3 == 0 {
      event.kind = :accident(:singed)
    } else if sort % 7 == 1 {
      event.heart = "it"
    }

    if cause is some(pick) and events.size > 0 { event.causes.push(Int(pick) % events.size) }
    events.push(event)
  }

  start = Timeline.of(events) else panic("each cause is an earlier id")
  plan = shortest_plan(start, shelf, 4)
  expect plan.map(found => Int(found.size))
    == [0, 1, 2, 3, 4].first_where(n => can_mend_in(start, shelf, n))
  if plan is some(found) {
    expect start.after(found).is_mended() and start.after(found).is_unspoiled()
  }
}

test "a search of every sequence can make par in a real room, and can't beat it" {
  room = dealer.deal(each(Evening.all), each(1, 9999))
  for rewinds in 0..=room.plan.size {
    expect can_mend_in(room.start, room.things, rewinds) == (rewinds == room.plan.size)
  }
}
