// Who is in a story, and which parts they may play.
import random { Rng }

import ./evenings { Recipe }
import ./lore { Heirloom }
import ./things { Thing, tea_things }

pub data Cast {
  // All of them, from left to right.
  things: List<Thing>,
  // One for each flaw. The week has none.
  heirlooms: List<Heirloom>,
  // Those that are neither tea things nor needed for an heirloom.
  guests: List<Thing>,
  unflawed: List<Thing>,
  // Those that may get up to mischief, in the order that they will.
  culprits: List<Thing>,
}

pub fn Cast.draw(recipe: Recipe, edit rng: Rng) -> Cast {
  heirlooms = choose_heirlooms(recipe, edit rng)
  needed = tea_things + heirlooms.flat_map(parties).filter(thing => not tea_things.has(thing))
  strangers = recipe.guests.filter(thing => not needed.has(thing))
  guests = rng.sample(strangers, recipe.things - needed.size)
  var things = needed + guests
  rng.shuffle(edit things)
  unflawed = things.filter(thing => heirlooms.all(heirloom => heirloom.debt.from != thing))
  var culprits = unflawed.filter(thing => recipe.culprits.has(thing))
  rng.shuffle(edit culprits)
  Cast { things, heirlooms, guests, unflawed, culprits }
}

// Each flawed thing lends a step to a heart: the flaw if it must stay, or else the step before.
fn choose_heirlooms(recipe: Recipe, edit rng: Rng) -> List<Heirloom> {
  var heirlooms = List<Heirloom>()
  for at in 0..recipe.must_go + recipe.must_stay {
    step = if at < recipe.must_go { lore.flawed_step - 1 } else { lore.flawed_step }
    taken = heirlooms.flat_map(parties)
    open = lore.night_heirlooms.filter(
      heirloom => heirloom.debt.step == step
        and not parties(heirloom).any(thing => taken.has(thing))
    )
    heirlooms.push(open[rng.below(open.size)])
  }

  heirlooms
}

fn parties(heirloom: Heirloom) -> List<Thing> { [heirloom.debt.from, heirloom.heir] }

// The thing whose flaw must go.
pub fn Cast.must_go(self) -> Thing? {
  @heirlooms.first_where(heirloom => heirloom.debt.step != lore.flawed_step)?.debt.from
}

// Unlike `Rng.choice`, `below` is promised to give the same results in later versions of Stet.
pub fn pick(things: [Thing], edit rng: Rng) -> Thing? {
  if things.is_empty() { return none }
  things[rng.below(things.size)]
}
