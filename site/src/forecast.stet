// What rewinding would do, or has just done. Both are found by casting the real spell on a copy, so
// they can't disagree with it.
import ./events { Event }
import ./room { Room, must_stay_made }
import ./things { Thing }
import ./timeline { Timeline }
import ./undoing { spares_making, undone_after, undone_after_one }
import ./words

pub data Outcome {
  rewinds: Int,
  // The events that come undone, starting with the first that the wand strikes.
  undone: List<Int>,
  accidents: Int,
  hearts: List<Text>,
  // The things that are unmade by the end, perhaps from earlier.
  unmade: List<Thing>,
}

// It counts every accident, and names every heart, among the events that it lists.
spec fn adds_up(outcome: Outcome, past: [Event]) -> Bool {
  (every id in outcome.undone { 0 <= id < past.size })
    and outcome.accidents == outcome.undone.count(id => past[id].kind is :accident(_))
    and outcome.hearts == outcome.undone.filter_map(id => past[id].heart)
}

spec fn undone_by_holding(timeline: Timeline, thing: Thing, rewinds: Int) -> [Int] {
  decreases rewinds

  if rewinds <= 0 { return timeline.undone }
  undone_after_one(timeline.events, undone_by_holding(timeline, thing, rewinds - 1), thing)
}

// Rewinding a thing until its event `id` is undone. Any newer events of that thing's go first.
pub fn rewinding_to(timeline: Timeline, id: Int) -> Outcome {
  require 0 <= id < timeline.events.size

  // It foretells just what that many rewinds would undo, and the last of them is the one that's
  // needed.
  spec thing = timeline.events[id].thing
  claim timeline.undone + result.undone == undone_by_holding(timeline, thing, result.rewinds)
  claim timeline.undone.has(id) or result.undone.has(id)
  claim result.rewinds == 0 or not undone_by_holding(timeline, thing, result.rewinds - 1).has(id)
  claim adds_up(result, timeline.events)

  var later = timeline, rewinds = 0
  while later.stands(id) {
    later.rewind(timeline.events[id].thing)
    rewinds += 1
  }

  between(timeline, later, rewinds)
}

pub fn last_rewind(start: Timeline, rewound: [Thing]) -> Outcome? {
  claim (result is none) == rewound.is_empty()
  claim if result is some(last) {
    undone_after(start.events, start.undone, rewound[..rewound.size - 1]) + last.undone
      == undone_after(start.events, start.undone, rewound)
  }

  claim if result is some(last) { adds_up(last, start.events) }

  if rewound.is_empty() { return none }
  between(start.after(rewound[..rewound.size - 1]), start.after(rewound), 1)
}

pub fn between(earlier: Timeline, later: Timeline, rewinds: Int) -> Outcome {
  // It names no heart just when none of its events is precious.
  claim result.hearts.is_empty() == (every id in result.undone { later.events[id].heart is none })
  claim every thing: Thing {
    result.unmade.has(thing) == not spares_making(later.events, later.undone, thing)
  }

  undone = later.undone[earlier.undone.size..]
  Outcome {
    rewinds,
    undone,
    accidents: undone.count(id => later.events[id].is_accident()),
    hearts: undone.filter_map(id => later.events[id].heart),
    unmade: later.unmade(),
  }
}

// Such as "3 events, mending 2 accidents and losing nothing precious".
pub fn Outcome.summary(self, room: Room) -> Text {
  mended = if @accidents == 0 { "nothing" } else { @accidents.with_noun("accident", "accidents") }
  has_cost_already = @unmade.any(thing => must_stay_made(thing, room.favorite))
  no_heart = if has_cost_already { "nothing else precious" } else { "nothing precious" }
  lost = if @hearts.is_empty() { no_heart } else { words.listed(@hearts) }
  "{@undone.size.with_noun("event", "events")}, mending {mended} and losing {lost}"
}
