// What's said at the end of a round.
import ./condition { Condition }
import ./forecast
import ./lore
import ./round { Round }
import ./things { Thing }
import ./verdict { Verdict }
import ./words

pub table headline(given: Verdict) -> Str {
  :no_teapot => "You unmade the teapot"
  :caught    => "Caught in the act"
  :costly    => "Mended, at a price"
  :tidy      => "Mended, the long way"
  :perfect   => "As if it never happened"
}

pub fn explanation(played: Round) -> Text {
  rewinds = played.rewound.size.with_noun("rewind", "rewinds")
  match played.verdict() {
    :no_teapot => "It isn't broken any more, but it's only clay."
    :caught => "Time ran out with {accidents_left(played).with_noun("accident", "accidents")} left."
    :costly => "You lost {words.listed(outcome(played).hearts)}."
    :tidy => "That took {rewinds}. It can be done in {played.room.plan.size}."
    :perfect => "That took {rewinds}, and can't be done in fewer."
  }
}

// The things that have any making undone, from left to right.
fn unmade_things(played: Round) -> List<Thing> {
  unmade = played.timeline.unmade()
  played.room.things.filter(thing => unmade.has(thing))
}

pub fn to_make_again(played: Round) -> Text? {
  unmade = unmade_things(played)
  if played.verdict().stars == 0 or unmade.is_empty() { return none }
  "To make again: {words.listed(unmade.map(thing => "the {thing.name}"))}."
}

pub fn wizards_greeting(played: Round) -> Text {
  if played.verdict().stars >= 2 and unmade_things(played).first() is some(thing) {
    found = lore.unfinished(thing, Condition.of(played.timeline, thing).made)
    return "How odd. Where I left the {thing.name}, there's {found}."
  }

  match played.verdict() {
    :no_teapot => "Why is there wet clay where my teapot used to be?"
    :caught => "Put. The wand. Down."
    :costly => "Lovely tea. But whatever became of {outcome(played).hearts[0]}?"
    :tidy => "All in order. Though it does smell of last Tuesday in here."
    :perfect => "A quiet evening, I see. Put the kettle on, would you?"
  }
}

fn outcome(played: Round) -> forecast.Outcome {
  forecast.between(played.room.start, played.timeline, played.rewound.size)
}

fn accidents_left(played: Round) -> Int {
  played.timeline.events.count(event => event.is_accident()) - outcome(played).accidents
}
