// The things that a room can hold, and the ways in which they come to harm.

pub table Thing | label: Str {
  teapot        | "Teapot"
  cozy          | "Cozy"
  knitting      | "Knitting"
  boots         | "Boots"
  candle        | "Candle"
  supper        | "Supper"
  cat           | "Cat"
  owl           | "Owl"
  spellbook     | "Spellbook"
  broom         | "Broom"
  moonflower    | "Moonflower"
  frog          | "Frog"
}

// These two are in every room, and the rest are guests.
pub const tea_things: List<Thing> = [:teapot, :cozy]

// These two are always precious.
pub const housework: List<Thing> = [:knitting, :supper]

pub type Harm = smashed | tangled | toppled | singed | drenched | sooty
