// What's said at the end of a round.
import ./forecast
import ./round { Round }
import ./verdict { Verdict }
import ./words

pub table headline(given: Verdict) -> Str {
  :no_teapot => "You unmade the teapot"
  :caught    => "Caught in the act"
  :costly    => "Mended, at a price"
  :tidy      => "Mended, the long way"
  :perfect   => "As if it never happened"
}

pub fn explanation(played: Round) -> Text {
  rewinds = played.rewound.size.with_noun("rewind", "rewinds")
  match played.verdict() {
    :no_teapot => "It isn't broken any more, but it's only clay."
    :caught => "Time ran out with {accidents_left(played).with_noun("accident", "accidents")} left."
    :costly => "You lost {words.listed(outcome(played).treasures)}."
    :tidy => "That took {rewinds}. It can be done in {played.room.plan.size}."
    :perfect => "That took {rewinds}, and can't be done in fewer."
  }
}

pub fn wizards_greeting(played: Round) -> Text {
  match played.verdict() {
    :no_teapot => "Why is there wet clay where my teapot used to be?"
    :caught => "Put. The wand. Down."
    :costly => "Lovely tea. But whatever became of {outcome(played).treasures[0]}?"
    :tidy => "All in order. Though it does smell of last Tuesday in here."
    :perfect => "A quiet evening, I see. Put the kettle on, would you?"
  }
}

fn outcome(played: Round) -> forecast.Outcome {
  forecast.between(played.room.start, played.timeline, played.rewound.size)
}

fn accidents_left(played: Round) -> Int {
  played.timeline.events.count(event => event.is_accident()) - outcome(played).accidents
}
