// Invents rooms. It writes stories at random until one is a puzzle of the right size.
import random { Rng }

import ./evenings { Evening, Recipe }
import ./mischief { Hazard }
import ./room { Room }
import ./solver
import ./story { Story }
import ./things { Thing }
import ./timeline { Timeline }

const tea_things: List<Thing> = [:teapot, :cozy]

// The same evening and number always give the same room.
pub fn deal(evening: Evening, number: Int) -> Room {
  claim result.plan.size == evenings.recipe_for(evening).par

  // When the game says that it can't be done in fewer, that's true.
  claim every other: List<Thing> {
    if solver.solves(result.start, result.things, other) { other.size >= result.plan.size }
  }

  var rng = random.stream(number, Int(evening))
  loop {
    if draft(evening, edit rng) is some(room) { return room }
  }
}

fn draft(evening: Evening, edit rng: Rng) -> Room? {
  recipe = evenings.recipe_for(evening)
  guests = rng.sample(possible_guests(evening), recipe.things - tea_things.size)
  var cast = tea_things + guests
  rng.shuffle(edit cast)
  var culprits = possible_culprits(evening, cast)
  rng.shuffle(edit culprits)

  var story = Story(cast)
  for thing in guests[..recipe.early] { story.add_keepsake(thing) }
  hazards = try make_trouble(edit story, cast, culprits, recipe, edit rng)
  for _ in 0..recipe.burying {
    victims = cast.filter(thing => story.is_harmed(thing) and not story.has_keepsake(thing))
    story.add_keepsake(try pick(victims, edit rng))
  }

  for hazard in rng.sample(hazards, recipe.lucky) {
    deserving = cast.filter(thing => thing != hazard.culprit and not story.has_keepsake(thing))
    hazard.bless(edit story, try pick(deserving, edit rng))
  }

  // A shortcut through the knitting or the supper rules a story out too. Giving them their hearts
  // first would let other stories through, and so change the rooms that addresses open.
  shortcut = solver.shortest_plan(try Timeline.of(story.events), cast, recipe.par - 1)
  if shortcut is not none { return none }

  story.prize_housework()
  start = try Timeline.of(story.events)
  plan = try solver.shortest_plan(start, cast, recipe.par)
  if plan.size < recipe.par { return none }
  Room.of(cast, start, plan)
}

// Unlike `Rng.choice`, `below` is promised to give the same results in later versions of Stet.
fn pick(things: [Thing], edit rng: Rng) -> Thing? {
  if things.is_empty() { return none }
  things[rng.below(things.size)]
}

fn possible_guests(evening: Evening) -> List<Thing> {
  if evening == :monday { return [:knitting, :boots, :supper] }
  Thing.all.filter(thing => not tea_things.has(thing))
}

// The week always begins with the cozy snagging the pot.
fn possible_culprits(evening: Evening, cast: [Thing]) -> List<Thing> {
  if evening == :monday { return [:cozy] }
  cast.filter(thing => thing != :teapot)
}

// One piece of mischief in a chain, and what it harms.
data Link { is_provoked: Bool, smashes_teapot: Bool, other_victims: Int }

// Every chain ends in an accident, and the first in the teapot's. The rest fall anywhere.
fn plot(recipe: Recipe, edit rng: Rng) -> List<Link> {
  var links = List<Link>()
  for chain, length in recipe.chains {
    for at in 0..length {
      is_last = at == length - 1
      other_victims = if is_last and chain > 0 { 1 } else { 0 }
      links.push(Link {
        is_provoked: at > 0,
        smashes_teapot: is_last and chain == 0,
        other_victims,
      })
    }
  }

  for _ in recipe.chains.size..recipe.accidents { links[rng.below(links.size)].other_victims += 1 }
  links
}

// Returns none if a hazard finds nothing left to harm, since each thing has one accident at most.
fn make_trouble(
  edit story: Story,
  cast: [Thing],
  culprits: [Thing],
  recipe: Recipe,
  edit rng: Rng,
) -> List<Hazard>? {
  var hazards = List<Hazard>()
  for at, link in plot(recipe, edit rng) {
    provoked_by = if link.is_provoked { hazards.last() } else { none }
    hazard = mischief.stir_up(edit story, culprits[at], provoked_by)
    if link.smashes_teapot { hazard.harm(edit story, :teapot) }
    for _ in 0..link.other_victims {
      bystanders = cast.filter(
        thing => thing != :teapot and thing != hazard.culprit and not story.is_harmed(thing)
      )
      hazard.harm(edit story, try pick(bystanders, edit rng))
    }

    hazards.push(hazard)
  }

  hazards
}
