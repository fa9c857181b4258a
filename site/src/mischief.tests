// Players plan by reading an event's words, so they have to tell of its real cause.
import ./dealer
import ./evenings { Evening }
import ./events { Event }

// How each flaw and piece of mischief is told, and what a reader would know it by afterward. It's
// written out here so that a slip in the game's own tables is caught too.
const known_as: List<(Text, Text)> = [
  ("Filled too full", "a slop of tea"),
  ("Jogged by", "a slop of tea"),
  ("Left with a loop hanging loose", "the cozy's loose loop"),
  ("Frayed by", "the cozy's frayed hem"),
  ("Let its ball roll away", "the runaway yarn"),
  ("Lost its ball to", "the runaway yarn"),
  ("Kicked off in a hurry", "a flying boot"),
  ("Aimed a kick at", "a flying boot"),
  ("Left untrimmed", "a spark from the candle"),
  ("Sputtered at", "a spark from the candle"),
  ("Left to bubble", "a gout of stew"),
  ("Set sloshing by", "a gout of stew"),
  ("Pounced on nothing at all", "the pouncing cat"),
  ("Bolted from", "the bolting cat"),
  ("Stretched her wings", "the owl's wingbeat"),
  ("Took off, startled by", "the flapping owl"),
  ("Left open at Dragons", "a very small dragon"),
  ("Flipped open at Storms by", "an indoor storm"),
  ("Told to sweep by itself", "the busy broom"),
  ("Took a swing at", "the broom's wild swing"),
  ("Put out a nosy tendril", "the nosy tendril"),
  ("Made a grab for", "a grasping tendril"),
  ("Practiced his diving", "the frog's belly flop"),
  ("Dived to escape", "the frog's belly flop"),
  ("Knitted with a dropped stitch", "the cozy's dropped stitch"),
  ("Stitched with a flapping sole", "a boot's flapping sole"),
  ("Lit with a spitting wick", "the candle's spitting wick"),
  ("Grew an enormous belly", "the cat's enormous belly"),
  ("Grew one oversized wing", "the owl's oversized wing"),
  ("Filled with misspelled spells", "a misspelled spell"),
  ("Enchanted with a whirling fit", "the broom's whirling fit"),
  ("Came into bud with hooked thorns", "the moonflower's hooked thorns"),
  ("Grew two left feet", "the frog's two left feet"),
]

fn name_of(told: Event) -> Text {
  row = known_as.first_where(((telling, _)) => told.text.starts_with(telling))
  (row else panic("all mischief is listed above")).1
}

// A thing's whole history depends on its flaw, and so may other things' makings and keepsakes. What
// the flaw caused is the mischief and accidents of other things.
fn is_trouble_from(cause: Event, effect: Event) -> Bool {
  is_trouble = effect.kind == :mischief or effect.is_accident()
  cause.kind == :mischief or (cause.is_flaw and is_trouble and cause.thing != effect.thing)
}

// The words of each event that doesn't name just the flaw or mischief that caused it.
fn misleading(past: [Event]) -> List<Text> {
  var found = List<Text>()
  for event in past {
    named = known_as.map(((_, name)) => name).filter(name => event.text.contains(name))
    real = event.causes.filter(id => is_trouble_from(past[id], event)).map(id => name_of(past[id]))
    if Set.of(named) != Set.of(real) { found.push(event.text) }
  }

  found
}

test "a cat that bolted isn't said to have pounced" {
  told = dealer.deal(:thursday, 173).start.events.map(event => "{event.thing.label}: {event.text}")
  expect told.has("Cozy: Frayed by the bolting cat")
  expect told.has("Knitting: Lost its ball to the cozy's frayed hem")
}

test "more mischief, an accident and a lucky keepsake each name the mischief that they came of" {
  var story = Story(Thing.all)
  first = stir_up(edit story, :broom, none)
  hazard = stir_up(edit story, each(Thing.all), if each(true, false) { some(first) } else { none })
  for thing in Thing.all {
    _ = stir_up(edit story, thing, hazard)
    hazard.harm(edit story, thing)
    hazard.bless(edit story, thing)
  }

  expect misleading(story.events) == []
}

test "the mischief and the accidents that a flaw causes tell of it" {
  var story = Story(Thing.all)
  culprit = each(Thing.all.filter(thing => thing is not :teapot | :knitting | :supper))
  hazard = botch(edit story, culprit)
  for thing in Thing.all.filter(thing => thing != culprit) {
    _ = stir_up(edit story, thing, hazard)
    hazard.harm(edit story, thing)
  }

  expect story.events.count(event => event.is_flaw) == 1 and misleading(story.events) == []
}

test "a dealt room's words name the mischief behind each event" {
  expect misleading(dealer.deal(each(Evening.all), each(1..=5)).start.events) == []
}
