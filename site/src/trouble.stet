// Plots a story's chains of flaws, mischief and accidents, and then writes them into it.
import random { Rng }

import ./cast { Cast, pick }
import ./evenings { Recipe }
import ./mischief { Hazard }
import ./story { Story }
import ./things { Thing }

// One flaw or piece of mischief in a chain, and what it harms.
data Link {
  flawed: Thing? = none,
  is_provoked: Bool = false,
  smashes_teapot: Bool = false,
  other_victims: Int = 0,
  marked_victim: Thing? = none,
}

type Chain = List<Link>

fn Link.accidents(self) -> Int {
  @other_victims + [@smashes_teapot, @marked_victim is not none].count(does => does)
}

// Every chain ends in an accident, and the first in the teapot's. The rest fall anywhere.
fn plot(recipe: Recipe, cast: Cast, edit rng: Rng) -> List<Link> {
  // A flaw can start any chain, so that the teapot's doesn't give away which must go. The week has
  // none, and its addresses depend on no random numbers being drawn for them.
  var starters = List.filled_by(recipe.chains.size, at => cast.heirlooms.get(at)?.debt.from)
  if not cast.heirlooms.is_empty() { rng.shuffle(edit starters) }

  // A lure needs the one that must go in the last chain.
  if recipe.has_lure { starters.sort_by(starter => starter == cast.must_go()) }

  var chains = List.filled_by(
    recipe.chains.size,
    at => plain_chain(recipe.chains[at], starters[at], ends_at_teapot: at == 0),
  )
  if recipe.has_lure { lay_lure(edit chains, cast, edit rng) }

  var links = List<Link>()
  for chain in take chains { links.append(chain) }
  for _ in links.sum(link => link.accidents())..recipe.accidents {
    links[rng.below(links.size)].other_victims += 1
  }

  links
}

fn plain_chain(length: Int, flawed: Thing?, ends_at_teapot: Bool = false) -> Chain {
  var links = List.filled(length, Link { is_provoked: true })
  links[0] = Link { flawed }
  edit ending = links[length - 1]
  if ends_at_teapot { ending.smashes_teapot = true } else { ending.other_victims = 1 }
  links
}

// A lure hardly ever comes by chance, so the last chain is laid out as one.
fn lay_lure(edit chains: [Chain], cast: Cast, edit rng: Rng) {
  flawed = cast.must_go() else panic("a recipe with a lure has a flaw that must go")
  heir = cast.heirlooms[rng.below(cast.heirlooms.size)].heir

  // The bait has three victims, but came of a flaw that must go anyway, for an accident that will
  // lie under the heir's heart.
  bait = Link { is_provoked: true, other_victims: 3 }
  chains[chains.size - 1] = [Link { flawed, marked_victim: heir }, bait]

  // The chain before ends by harming the flawed thing, so that the flaw looks slow to reach.
  edit before = chains[chains.size - 2]
  edit ending = before[before.size - 1]
  ending.marked_victim = flawed
  ending.other_victims = 0
}

// Returns the mischief, or none if a hazard finds nothing left to harm, since each thing has one
// accident at most.
pub fn make(edit story: Story, recipe: Recipe, cast: Cast, edit rng: Rng) -> List<Hazard>? {
  var antics = List<Hazard>(), previous: Hazard? = none
  links = plot(recipe, cast, edit rng)
  reserved = [Thing.teapot] + links.filter_map(link => link.marked_victim)
  for link in links {
    provoked_by = if link.is_provoked { previous } else { none }
    hazard = if link.flawed is some(thing) {
      mischief.botch(edit story, thing)
    } else {
      mischief.stir_up(edit story, cast.culprits[antics.size], provoked_by)
    }

    if link.smashes_teapot { hazard.harm(edit story, :teapot) }
    if link.marked_victim is some(victim) {
      if story.is_harmed(victim) { return none }
      hazard.harm(edit story, victim)
    }

    for _ in 0..link.other_victims {
      bystanders = cast.things.filter(
        thing => not reserved.has(thing) and thing != hazard.culprit and not story.is_harmed(thing)
      )
      hazard.harm(edit story, try pick(bystanders, edit rng))
    }

    previous = hazard
    if link.flawed is none { antics.push(hazard) }
  }

  antics
}
