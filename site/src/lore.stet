// How each thing was made, and the keepsake that it can come by.
import ./things { Thing }

// If the thing that it's `from` is in the room, an event also depends on that `step` of its making,
// and `text` is added to say so. This is how things come to share a past.
pub data Debt { from: Thing, step: Int, text: Text }

pub data Step { text: Text, debt: Debt? = none }

fn step(text: Str) -> Step { Step { text } }

fn Step.owing(self, from: Thing, number: Int, text: Str) -> Step {
  Step { text: @text, debt: Debt { from, step: number, text } }
}

// Things are made in the order of `Thing.all`, so each can only owe something to an earlier one.
pub fn making_of(thing: Thing) -> List<Step> {
  match thing {
    :teapot => [step("Thrown on the wheel"), step("Glazed blue and fired")]
    :cozy => [step("Wool spun into yarn"), step("Knitted in stripes"), step("Sewn into a tea cozy")]
    :knitting => [
      step("Yarn dyed red").owing(:cozy, 0, "left over from the cozy"),
      step("Cast on to the needles"),
    ]
    :boots => [step("Cut into soles"), step("Stitched into boots")]
    :candle => [
      step("Dipped in beeswax").owing(:cozy, 0, "on a wick of the cozy's yarn"),
      step("Lit at dusk"),
    ]
    :supper => [
      step("Chopped into the pot").owing(:cozy, 0, "with herbs tied in the cozy's yarn"),
      step("Simmered").owing(:candle, 1, "on a fire lit from the candle"),
    ]
    :cat => [
      step("Taken in as a stray"),
      step("Grew round").owing(:supper, 0, "on scraps from the supper"),
    ]
    :owl => [
      step("Hatched").owing(:cozy, 1, "kept warm in the cozy's stripes"),
      step("Grew her feathers"),
    ]
    :spellbook => [
      step("Pulped into paper"),
      step("Filled with spells").owing(:owl, 1, "with a quill from the owl"),
    ]
    :broom => [
      step("Cut into a bundle of twigs"),
      step("Enchanted").owing(:spellbook, 1, "with a charm from the spellbook"),
    ]
    :moonflower => [
      step("Potted").owing(:teapot, 0, "in clay left over from the teapot"),
      step("Came into bud"),
    ]
    :frog => [
      step("Turned into a tadpole").owing(:spellbook, 1, "by a misprint in the spellbook"),
      step("Grew legs"),
    ]
  }
}

// What a thing is once all of its history has been undone.
pub table origin_of(thing: Thing) -> Str {
  :teapot     => "a lump of clay"
  :cozy       => "a sheep"
  :knitting   => "an empty basket"
  :boots      => "a piece of hide"
  :candle     => "a beehive"
  :supper     => "a pumpkin"
  :cat        => "an empty cushion"
  :owl        => "an egg"
  :spellbook  => "a log"
  :broom      => "a birch sapling"
  :moonflower => "a seed"
  :frog       => "a prince"
}

// What a thing is while only the first `made` steps of its making stand, and it isn't finished.
pub table unfinished(thing: Thing, made: Int) -> Str {
  _           | 0 => origin_of(thing)
  :teapot     | _ => "a pot of wet clay"
  :cozy       | 1 => "a ball of yarn"
  :cozy       | _ => "a striped square"
  :knitting   | _ => "a basket of yarn"
  :boots      | _ => "a pair of soles"
  :candle     | _ => "a wick that was never lit"
  :supper     | _ => "a pot of raw pumpkin"
  :cat        | _ => "a skinny stray"
  :owl        | _ => "a chick"
  :spellbook  | _ => "a pile of blank paper"
  :broom      | _ => "a bundle of twigs"
  :moonflower | _ => "a seedling"
  :frog       | _ => "a tadpole"
}

pub fn keepsake_of(thing: Thing) -> Step {
  match thing {
    :teapot => step("Lent its saucer to a dormouse")
    :cozy => step("Given a bobble by your little sister")
    :knitting => step("Knitted into Gran's birthday scarf")
    :boots => step("Given new shoelaces").owing(:cozy, 0, "plaited from the cozy's yarn")
    :candle => step("Made friends with a moth")
    :supper => step("Topped with dumplings")
    :cat => step("Brought home a kitten")
    :owl => step("Delivered your letter from home")
    :spellbook => step("Helped you finish your homework").owing(:candle, 1, "by candlelight")
    :broom => step("Won a rosette for sweeping")
    :moonflower => step("Bloomed, as it does once a century")
    :frog => step("Found his lost crown")
  }
}

// What's lost with the heart on a thing's keepsake.
pub table heart_of(thing: Thing) -> Str {
  :teapot     => "the dormouse"
  :cozy       => "the bobble"
  :knitting   => "the knitting"
  :boots      => "the shoelaces"
  :candle     => "the moth"
  :supper     => "the supper"
  :cat        => "the kitten"
  :owl        => "your letter"
  :spellbook  => "your homework"
  :broom      => "the rosette"
  :moonflower => "the bloom"
  :frog       => "the crown"
}

// How a keepsake is told when it came of some mischief, whose name follows.
pub table lucky_keepsake_of(thing: Thing) -> Str {
  :teapot     => "Sheltered a dormouse, who was fleeing"
  :cozy       => "Got back its bobble, dislodged by"
  :knitting   => "Became Gran's scarf, in a pattern inspired by"
  :boots      => "Got back their lost shoelaces, thanks to"
  :candle     => "Made friends with a moth, woken by"
  :supper     => "Got its dumplings, tipped in by"
  :cat        => "Found her lost kitten, flushed out by"
  :owl        => "Remembered your letter from home, thanks to"
  :spellbook  => "Fell open at the answer to your homework, thanks to"
  :broom      => "Won a rosette for dodging"
  :moonflower => "Burst into bloom, woken by"
  :frog       => "Found his lost crown, uncovered by"
}

// A keepsake that owes something to a flawed thing. At night, an `heir` gets one in place of its
// usual keepsake.
pub data Heirloom { heir: Thing, debt: Debt }

fn Heirloom.new(from: Thing, step: Int, heir: Thing, text: Str) -> Heirloom {
  Heirloom { heir, debt: Debt { from, step, text } }
}

// It's always a thing's second step that goes wrong, so its place doesn't tell which kind it is.
pub const flawed_step = 1

// Each thing that can have a flaw lends that step to two others, and the one before it to two more.
pub const night_heirlooms: List<Heirloom> = [
  Heirloom(:cozy, 0, :boots, "plaited from the cozy's yarn"),
  Heirloom(:cozy, 0, :cat, "who had followed the cozy's yarn"),
  Heirloom(:cozy, 1, :teapot, "who sleeps in a scrap of the cozy's knitting"),
  Heirloom(:cozy, 1, :knitting, "in stripes copied from the cozy"),
  Heirloom(:boots, 0, :spellbook, "bound in leather left over from the boots"),
  Heirloom(:boots, 0, :owl, "in a pouch cut from the boots' leather"),
  Heirloom(:boots, 1, :cat, "who sleeps in the left boot"),
  Heirloom(:boots, 1, :frog, "in the toe of a boot"),
  Heirloom(:candle, 0, :owl, "sealed with the candle's spare wax"),
  Heirloom(:candle, 0, :boots, "stiffened with the candle's spare wax"),
  Heirloom(:candle, 1, :moonflower, "mistaking the candle for the moon"),
  Heirloom(:candle, 1, :frog, "glinting in the candlelight"),
  Heirloom(:cat, 0, :cozy, "who came to meet the stray cat"),
  Heirloom(:cat, 0, :broom, "after the stray cat's muddy arrival"),
  Heirloom(:cat, 1, :teapot, "now that the cat is too round to chase it"),
  Heirloom(:cat, 1, :supper, "modeled on the round cat"),
  Heirloom(:owl, 0, :moonflower, "fed on the owl's eggshell"),
  Heirloom(:owl, 0, :teapot, "who wears the owl's eggshell as a hat"),
  Heirloom(:owl, 1, :broom, "trimmed with one of the owl's feathers"),
  Heirloom(:owl, 1, :cozy, "stuffed with the owl's feathers"),
  Heirloom(:spellbook, 0, :owl, "on paper left over from the spellbook"),
  Heirloom(:spellbook, 0, :broom, "folded from the spellbook's spare paper"),
  Heirloom(:spellbook, 1, :supper, "from a recipe in the spellbook"),
  Heirloom(:spellbook, 1, :moonflower, "hurried along by a charm from the spellbook"),
  Heirloom(:broom, 0, :knitting, "on needles whittled from the broom's twigs"),
  Heirloom(:broom, 0, :moonflower, "propped up by one of the broom's twigs"),
  Heirloom(:broom, 1, :frog, "swept out by the enchanted broom"),
  Heirloom(:broom, 1, :cat, "riding on the enchanted broom"),
  Heirloom(:moonflower, 0, :frog, "dug up when the moonflower was potted"),
  Heirloom(:moonflower, 0, :teapot, "whose burrow went to pot the moonflower"),
  Heirloom(:moonflower, 1, :candle, "who came to see the moonflower's bud"),
  Heirloom(:moonflower, 1, :knitting, "with a border of moonflower buds"),
  Heirloom(:frog, 0, :spellbook, "which was all about the frog as a tadpole"),
  Heirloom(:frog, 0, :cat, "who came to watch the frog as a tadpole"),
  Heirloom(:frog, 1, :owl, "which the frog hopped out to sign for"),
  Heirloom(:frog, 1, :boots, "which the frog hopped to market for"),
]
