// How trouble starts, passes from one thing to the next, and ends in an accident. Any hazard can
// set off any other thing, so these few lines make a great many chains.
import ./lore { Step }
import ./story { Story }
import ./things { Harm, Thing }

// What each force does to most things, and what it does to the teapot.
table Force | harm: Harm | verb: Str            | teapot_verb: Str {
  snag      | :tangled   | "Tangled in"         | "Snagged and smashed by"
  bump      | :toppled   | "Knocked over by"    | "Knocked down and smashed by"
  spark     | :singed    | "Singed by"          | "Cracked to pieces by"
  splash    | :drenched  | "Drenched by"        | "Sent sliding and smashed by"
  gust      | :sooty     | "Covered in soot by" | "Blown over and smashed by"
}

// `text` tells of the mischief, and `name` is what later events call it.
data Antic { text: Text, force: Force, name: Text }

fn Antic.new(text: Str, force: Force, name: Str) -> Antic { Antic { text, force, name } }

table unprovoked(thing: Thing) -> Antic {
  :teapot     => Antic("Filled too full", :splash, "a slop of tea")
  :cozy       => Antic("Left with a loop hanging loose", :snag, "the cozy's loose loop")
  :knitting   => Antic("Let its ball roll away", :snag, "the runaway yarn")
  :boots      => Antic("Kicked off in a hurry", :bump, "a flying boot")
  :candle     => Antic("Left untrimmed", :spark, "a spark from the candle")
  :supper     => Antic("Left to bubble", :splash, "a gout of stew")
  :cat        => Antic("Pounced on nothing at all", :bump, "the pouncing cat")
  :owl        => Antic("Stretched her wings", :gust, "the owl's wingbeat")
  :spellbook  => Antic("Left open at Dragons", :spark, "a very small dragon")
  :broom      => Antic("Told to sweep by itself", :bump, "the busy broom")
  :moonflower => Antic("Put out a nosy tendril", :snag, "the nosy tendril")
  :frog       => Antic("Practiced his diving", :splash, "the frog's belly flop")
}

// Each text goes on with the name of whatever provoked it.
table provoked(thing: Thing) -> Antic {
  :teapot     => Antic("Jogged by", :splash, "a slop of tea")
  :cozy       => Antic("Frayed by", :snag, "the cozy's frayed hem")
  :knitting   => Antic("Lost its ball to", :snag, "the runaway yarn")
  :boots      => Antic("Aimed a kick at", :bump, "a flying boot")
  :candle     => Antic("Sputtered at", :spark, "a spark from the candle")
  :supper     => Antic("Set sloshing by", :splash, "a gout of stew")
  :cat        => Antic("Bolted from", :bump, "the bolting cat")
  :owl        => Antic("Took off, startled by", :gust, "the flapping owl")
  :spellbook  => Antic("Flipped open at Storms by", :gust, "an indoor storm")
  :broom      => Antic("Took a swing at", :bump, "the broom's wild swing")
  :moonflower => Antic("Made a grab for", :snag, "a grasping tendril")
  :frog       => Antic("Dived to escape", :splash, "the frog's belly flop")
}

// Each text takes the place of a step in the thing's making.
table flawed(thing: Thing) -> Antic {
  :cozy       => Antic("Knitted with a dropped stitch", :snag, "the cozy's dropped stitch")
  :boots      => Antic("Stitched with a flapping sole", :bump, "a boot's flapping sole")
  :candle     => Antic("Lit with a spitting wick", :spark, "the candle's spitting wick")
  :cat        => Antic("Grew an enormous belly", :bump, "the cat's enormous belly")
  :owl        => Antic("Grew one oversized wing", :gust, "the owl's oversized wing")
  :spellbook  => Antic("Filled with misspelled spells", :spark, "a misspelled spell")
  :broom      => Antic("Enchanted with a whirling fit", :gust, "the broom's whirling fit")
  :moonflower => Antic("Came into bud with hooked thorns", :snag, "the moonflower's hooked thorns")
  :frog       => Antic("Grew two left feet", :splash, "the frog's two left feet")
  else        => panic("the rest always have a heart, and so never a flaw")
}

// A flaw or a piece of mischief that has happened, as the event `id`, and that more can come of.
pub type Hazard { pub readonly culprit: Thing, id: Int, antic: Antic }

pub fn stir_up(edit story: Story, culprit: Thing, provoked_by: Hazard?) -> Hazard {
  var antic = unprovoked(culprit)
  if provoked_by is some(earlier) {
    antic = provoked(culprit)
    antic.text += " {earlier.antic.name}"
  }

  id = story.add(culprit, :mischief, Step { text: antic.text }, cause: provoked_by?.id)
  Hazard { culprit, id, antic }
}

pub fn botch(edit story: Story, culprit: Thing) -> Hazard {
  antic = flawed(culprit)
  Hazard { culprit, id: story.add_flaw(culprit, antic.text), antic }
}

pub fn Hazard.harm(self, edit story: Story, victim: Thing) {
  force = @antic.force
  (harm, verb) = if victim == :teapot {
    (Harm.smashed, force.teapot_verb)
  } else {
    (force.harm, force.verb)
  }

  _ = story.add(victim, :accident(harm), Step { text: "{verb} {@antic.name}" }, cause: @id)
}

// Some good comes of the mischief, which can then no longer be undone without a loss.
pub fn Hazard.bless(self, edit story: Story, thing: Thing) {
  telling = lore.lucky_keepsake_of(thing)
  _ = story.add(thing, :keepsake, Step { text: "{telling} {@antic.name}" }, cause: @id)
}
