// How each thing was made, and the keepsake that it can come by.
import ./things { Thing }

// If the thing that it's `from` is in the room, an event also depends on that `step` of its making,
// and `text` is added to say so. This is how things come to share a past.
pub data Debt { from: Thing, step: Int, text: Text }

pub data Step { text: Text, debt: Debt? = none }

fn step(text: Str) -> Step { Step { text } }

fn Step.owing(self, from: Thing, number: Int, text: Str) -> Step {
  Step { text: @text, debt: Debt { from, step: number, text } }
}

// Things are made in the order of `Thing.all`, so each can only owe something to an earlier one.
pub fn making_of(thing: Thing) -> List<Step> {
  match thing {
    :teapot => [step("Thrown on the wheel"), step("Glazed blue and fired")]
    :cozy => [step("Wool spun into yarn"), step("Knitted in stripes"), step("Sewn into a tea cozy")]
    :knitting => [
      step("Yarn dyed red").owing(:cozy, 0, "left over from the cozy"),
      step("Cast on to the needles"),
    ]
    :boots => [step("Cut into soles"), step("Stitched into boots")]
    :candle => [
      step("Dipped in beeswax").owing(:cozy, 0, "on a wick of the cozy's yarn"),
      step("Lit at dusk"),
    ]
    :supper => [
      step("Chopped into the pot").owing(:cozy, 0, "with herbs tied in the cozy's yarn"),
      step("Simmered").owing(:candle, 1, "on a fire lit from the candle"),
    ]
    :cat => [
      step("Taken in as a stray"),
      step("Grew round").owing(:supper, 0, "on scraps from the supper"),
    ]
    :owl => [
      step("Hatched").owing(:cozy, 1, "kept warm in the cozy's stripes"),
      step("Grew her feathers"),
    ]
    :spellbook => [
      step("Pulped into paper"),
      step("Filled with spells").owing(:owl, 1, "with a quill from the owl"),
    ]
    :broom => [
      step("Cut into a bundle of twigs"),
      step("Enchanted").owing(:spellbook, 1, "with a charm from the spellbook"),
    ]
    :moonflower => [
      step("Potted").owing(:teapot, 0, "in clay left over from the teapot"),
      step("Came into bud"),
    ]
    :frog => [
      step("Turned into a tadpole").owing(:spellbook, 1, "by a misprint in the spellbook"),
      step("Grew legs"),
    ]
  }
}

// What a thing is once all of its history has been undone.
pub table origin_of(thing: Thing) -> Str {
  :teapot     => "a lump of clay"
  :cozy       => "a sheep"
  :knitting   => "an empty basket"
  :boots      => "a piece of hide"
  :candle     => "a beehive"
  :supper     => "a pumpkin"
  :cat        => "an empty cushion"
  :owl        => "an egg"
  :spellbook  => "a log"
  :broom      => "a birch sapling"
  :moonflower => "a seed"
  :frog       => "a prince"
}

// What a thing is while only the first `made` steps of its making stand, and it isn't finished.
pub table unfinished(thing: Thing, made: Int) -> Str {
  _           | 0 => origin_of(thing)
  :teapot     | _ => "a pot of wet clay"
  :cozy       | 1 => "a ball of yarn"
  :cozy       | _ => "a striped square"
  :knitting   | _ => "a basket of yarn"
  :boots      | _ => "a pair of soles"
  :candle     | _ => "a wick that was never lit"
  :supper     | _ => "a pot of raw pumpkin"
  :cat        | _ => "a skinny stray"
  :owl        | _ => "a chick"
  :spellbook  | _ => "a pile of blank paper"
  :broom      | _ => "a bundle of twigs"
  :moonflower | _ => "a seedling"
  :frog       | _ => "a tadpole"
}

pub fn keepsake_of(thing: Thing) -> Step {
  match thing {
    :teapot => step("Lent its saucer to a dormouse")
    :cozy => step("Given a bobble by your little sister")
    :knitting => step("Knitted into Gran's birthday scarf")
    :boots => step("Given new shoelaces").owing(:cozy, 0, "plaited from the cozy's yarn")
    :candle => step("Made friends with a moth")
    :supper => step("Topped with dumplings")
    :cat => step("Brought home a kitten")
    :owl => step("Delivered your letter from home")
    :spellbook => step("Helped you finish your homework").owing(:candle, 1, "by candlelight")
    :broom => step("Won a rosette for sweeping")
    :moonflower => step("Bloomed, as it does once a century")
    :frog => step("Found his lost crown")
  }
}

// The keepsake's name, and how it's told when it was a happy result of some mischief.
pub table treasure_of(thing: Thing) -> (Str, Str) {
  :teapot     => ("the dormouse", "Sheltered a dormouse, who was fleeing")
  :cozy       => ("the bobble", "Got back its bobble, dislodged by")
  :knitting   => ("the knitting", "Became Gran's scarf, in a pattern inspired by")
  :boots      => ("the shoelaces", "Got back their lost shoelaces, thanks to")
  :candle     => ("the moth", "Made friends with a moth, woken by")
  :supper     => ("the supper", "Got its dumplings, tipped in by")
  :cat        => ("the kitten", "Found her lost kitten, flushed out by")
  :owl        => ("your letter", "Remembered your letter from home, thanks to")
  :spellbook  => ("your homework", "Fell open at the answer to your homework, thanks to")
  :broom      => ("the rosette", "Won a rosette for dodging")
  :moonflower => ("the bloom", "Burst into bloom, woken by")
  :frog       => ("the crown", "Found his lost crown, uncovered by")
}
