// What a list of rewinds means, in the words of the brief. This is never run, and shares no code
// with the spell in timeline.stet, which is proved to agree with it.
import ./events { Event, stems_from }
import ./things { Thing }

// The newest of a thing's events that isn't among the `undone`.
pub spec fn newest_standing(events: [Event], undone: [Int], thing: Thing) -> Int? {
  claim if result is some(id) {
    0 <= id < events.size and events[id].thing == thing and not undone.has(id)
  }

  claim every id in (result else -1) + 1..events.size {
    events[id].thing != thing or undone.has(id)
  }

  newest = events.last() else return none
  id = events.size - 1
  if newest.thing == thing and not undone.has(id) { return id }
  newest_standing(events[..id], undone, thing)
}

// One rewind adds that event and whatever depended on it and still stands, oldest first.
pub spec fn undone_after_one(events: [Event], undone: [Int], thing: Thing) -> [Int] {
  root = newest_standing(events, undone, thing) else return undone
  undone + range_list(0, events.size)
    .filter(id => stems_from(events, id, root))
    .filter(id => not undone.has(id))
}

pub spec fn undone_after(events: [Event], undone: [Int], rewinds: [Thing]) -> [Int] {
  thing = rewinds.last() else return undone
  undone_after_one(events, undone_after(events, undone, rewinds[..rewinds.size - 1]), thing)
}

pub spec fn undoes_accidents(events: [Event], undone: [Int]) -> Bool {
  every id in 0..events.size {
    if events[id].kind is :accident(_) { undone.has(id) }
  }
}

pub spec fn spares_precious(events: [Event], undone: [Int]) -> Bool {
  every id in 0..events.size {
    if events[id].heart is not none { not undone.has(id) }
  }
}

pub spec fn spares_teapot(events: [Event], undone: [Int]) -> Bool {
  every id in 0..events.size {
    if events[id].thing == :teapot and events[id].kind == :making { not undone.has(id) }
  }
}

pub spec fn spares_knitting_and_supper(events: [Event], undone: [Int]) -> Bool {
  every id in 0..events.size {
    if events[id].thing is :knitting | :supper and events[id].kind == :making { not undone.has(id) }
  }
}

pub spec fn spares_making(events: [Event], undone: [Int], thing: Thing) -> Bool {
  every id in 0..events.size {
    if events[id].thing == thing and events[id].kind == :making { not undone.has(id) }
  }
}

// Whether these rewinds undo every accident and nothing precious.
pub spec fn puts_right(events: [Event], undone: [Int], rewinds: [Thing]) -> Bool {
  end = undone_after(events, undone, rewinds)
  undoes_accidents(events, end) and spares_precious(events, end)
}
