// What happened in a room, and what depended on what. A room's events are kept in one list, oldest
// first, and an event's id is its position there.
import ./things { Harm, Thing }

// Mischief is harmless in itself, but leads to accidents. A keepsake is something lovely that a
// finished thing came by.
pub type Kind = making | mischief | accident(Harm) | keepsake

pub data Event {
  thing: Thing,
  kind: Kind,
  text: Text = "",
  // The ids of the events that this one depended on directly.
  causes: List<Int> = [],
  // An event is precious if it has a heart, which names what would be lost: "the shoelaces".
  heart: Text? = none,
  // A flaw is a step in a thing's making that went wrong.
  is_flaw: Bool = false,
}

pub fn Event.is_accident(self) -> Bool { @kind is :accident(_) }
pub fn Event.is_precious(self) -> Bool { @heart is not none }

pub fn ids_where(events: [Event], is_wanted: fn(Event) -> Bool) -> List<Int> {
  var ids = List<Int>()
  for id, event in events {
    if is_wanted(event) { ids.push(id) }
  }

  ids
}

pub fn history_of(events: [Event], thing: Thing) -> List<Int> {
  ids_where(events, event => event.thing == thing)
}

pub spec fn causes_come_first(events: [Event]) -> Bool {
  every id in 0..events.size {
    every cause in events[id].causes { 0 <= cause < id }
  }
}

// Whether the event `id` is `root`, or depended on it through any chain of causes.
pub spec fn stems_from(events: [Event], id: Int, root: Int) -> Bool {
  decreases id

  if not (0 <= id < events.size) { return false }
  id == root
    or (any cause in events[id].causes { 0 <= cause < id and stems_from(events, cause, root) })
}

// The event `root` and all that depended on it, oldest first. Causes come before their effects, so
// one pass finds them all.
pub fn fallout(events: [Event], root: Int) -> List<Int> {
  claim every id: Int { result.has(id) == stems_from(events, id, root) }
  claim result == range_list(0, events.size).filter(id => stems_from(events, id, root))
  claim every later in 0..result.size {
    every earlier in 0..later { result[earlier] < result[later] }
  }

  var found = List<Int>()
  for id, event in events {
    invariant every other: Int {
      found.has(other) == (other < id and stems_from(events, other, root))
    }

    if id == root or event.causes.any(cause => found.has(cause)) { found.push(id) }
  }

  found
}
