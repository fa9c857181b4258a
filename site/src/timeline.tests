import ./samples { dormouse, laced, loosened, sewn, smashed, spun, tangled, tea_time }

test "a rewind takes what depended on the event, and leaves what merely came later" {
  var timeline = tea_time()
  timeline.rewind(:cozy)
  expect timeline.undone == [loosened, smashed, tangled]
  expect timeline.latest(:teapot) == dormouse
}

test "a rewind leaves the event's causes alone" {
  var timeline = tea_time()
  timeline.rewind(:boots)
  expect timeline.undone == [tangled]
}

test "rewinding past a thing's beginning undoes nothing a second time" {
  var timeline = tea_time()
  for _ in 0..5 { timeline.rewind(:cozy) }
  expect timeline.undone == [loosened, smashed, tangled, sewn, spun, laced]
  expect timeline.latest(:cozy) is none
}

test "a thing is unmade by losing a step in its making, and by nothing else" {
  expect tea_time().after([:cozy]).unmade() == []
  expect tea_time().after([:cozy, :cozy, :cozy]).unmade() == [:cozy, :cozy]
}

test "an event can't depend on itself, on the future or on nothing" {
  first = Event { thing: :cat, kind: :making, causes: [each(-1, 0, 1)] }
  expect Timeline.of([first, Event { thing: :cat, kind: :making }]) is none
}

// The slow way: knock out one event, and keep knocking out any that has lost a cause.
fn topple(events: [Event], edit gone: Set<Int>, root: Int) {
  gone.add(root)
  for _ in events {
    for id, event in reverse events {
      if event.causes.any(cause => gone.has(cause)) { gone.add(id) }
    }
  }
}

test "matches a slow model on any history" (drafts: List<(Thing, List<u8>)>, rewinds: List<u8>) {
  var events: List<Event> = [Event { thing: :teapot, kind: :making }]
  for (thing, picks) in drafts {
    causes = picks.map(pick => Int(pick) % events.size)
    events.push(Event { thing, kind: :making, causes })
  }

  var timeline = Timeline.of(events) else panic("each cause is an earlier id")
  var gone = Set<Int>()
  for pick in rewinds {
    thing = events[Int(pick) % events.size].thing
    standing = List
      .filled_by(events.size, id => Int(id))
      .filter(id => events[id].thing == thing and not gone.has(id))
    if standing.max() is some(root) { topple(events, edit gone, root) }
    timeline.rewind(thing)
    expect timeline.undone.size == gone.size and Set.of(timeline.undone) == gone
  }
}
