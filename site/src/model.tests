// A plain model of the spell, which tries every way to play a room. It shares no code with the
// spell, the solver or flaws.stet. A set of events is a bit for each id.
import ./events { Event }
import ./things { Thing }

pub fn bit(id: Int) -> Int { 1 << id }

pub fn set_of(past: [Event], is_member: fn(Event) -> Bool) -> Int {
  var set = 0
  for id, event in past {
    if is_member(event) { set |= bit(id) }
  }

  set
}

pub fn hearts(past: [Event]) -> Int { set_of(past, event => event.heart is not none) }
pub fn accidents(past: [Event]) -> Int { set_of(past, event => event.kind is :accident(_)) }

// The root, and what depends on it by way of the `passable` events alone.
pub fn spread(past: [Event], root: Int, passable: Int = -1) -> Int {
  var set = bit(root)
  for id in root + 1..past.size {
    if (passable & bit(id)) != 0 and past[id].causes.any(cause => (set & bit(cause)) != 0) {
      set |= bit(id)
    }
  }

  set
}

// Every mended room that has all its hearts, and the fewest rewinds that reach it from `undone`.
pub fn clean_endings(past: [Event], undone: Int) -> List<(Int, Int)> {
  spreads = List.filled_by(past.size, id => spread(past, id))
  (precious, wrong) = (hearts(past), accidents(past))
  var states: List<(Int, Int)> = [(undone, 0)], seen = Set.of([undone]), at = 0
  while at < states.size {
    (state, rewinds) = states[at]
    var struck = List<Thing>()
    for id, event in reverse past {
      if (state & bit(id)) != 0 or struck.has(event.thing) { continue }
      struck.push(event.thing)
      next = state | spreads[id]
      if (next & precious) != 0 or seen.has(next) { continue }
      seen.add(next)
      states.push((next, rewinds + 1))
    }

    at += 1
  }

  states.filter(((state, _)) => (state & wrong) == wrong)
}
