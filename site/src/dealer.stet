// Invents rooms. It writes stories at random until one is a puzzle of the right size.
import random { Rng }

import ./evenings { Evening, Recipe }
import ./events { Event, fallout }
import ./flaws { is_shared }
import ./lore { Loan }
import ./lure
import ./mischief { Hazard }
import ./room { Room }
import ./solver
import ./story { Story }
import ./things { Thing }
import ./timeline { Timeline }

const tea_things: List<Thing> = [:teapot, :cozy]

// The same evening and number always give the same room.
pub fn deal(evening: Evening, number: Int) -> Room {
  claim result.plan.size == evenings.recipe_for(evening).par and result.favorite is none

  // The week has no flaws. Each night has one that isn't shared, and so must go (room.stet).
  claim match evening {
    :dusk => has_flaws(result.start.events, 1, 0)
    :midnight | :dawn => has_flaws(result.start.events, 1, 1)
    else => has_flaws(result.start.events, 0, 0)
  }

  // When the game says that it can't be done in fewer, that's true.
  claim every other: List<Thing> {
    if solver.solves(result.start, result.things, other) { other.size >= result.plan.size }
  }

  var rng = random.stream(number, Int(evening))
  loop {
    if draft(evening, edit rng) is some(room) { return room }
  }
}

spec fn has_flaws(past: [Event], unshared: Int, shared: Int) -> Bool {
  found = range_list(0, past.size).filter(id => past[id].is_flaw)
  found.size == unshared + shared and found.count(id => is_shared(past, id)) == shared
}

// An evening has no loans or flaws, and draws no random numbers for them.
fn draft(evening: Evening, edit rng: Rng) -> Room? {
  recipe = evenings.recipe_for(evening)
  loans = choose_loans(recipe, edit rng)
  needed = tea_things + loans.flat_map(parties).filter(thing => not tea_things.has(thing))
  strangers = possible_guests(evening).filter(thing => not needed.has(thing))
  guests = rng.sample(strangers, recipe.things - needed.size)
  var cast = needed + guests
  rng.shuffle(edit cast)
  unflawed = cast.filter(thing => loans.all(loan => loan.debt.from != thing))
  var culprits = possible_culprits(evening, unflawed)
  rng.shuffle(edit culprits)

  var story = Story(cast)
  for thing in guests[..recipe.early] { story.add_keepsake(thing) }
  hazards = try make_trouble(edit story, cast, culprits, loans, recipe, edit rng)
  for loan in loans { story.add_loan(loan) }
  for _ in 0..recipe.burying {
    victims = unflawed.filter(thing => story.is_harmed(thing) and not story.has_keepsake(thing))
    story.add_keepsake(try pick(victims, edit rng))
  }

  for hazard in rng.sample(hazards, recipe.lucky) {
    deserving = unflawed.filter(thing => thing != hazard.culprit and not story.has_keepsake(thing))
    hazard.bless(edit story, try pick(deserving, edit rng))
  }

  unprized = try Timeline.of(story.events)
  story.prize_housework()
  start = try Timeline.of(story.events)
  if not has_right_flaws(start.events, recipe) { return none }

  // A shortcut through the knitting or the supper rules a story out too. Looking for one after they
  // have their hearts would let other stories through, and so change the rooms that addresses open.
  if solver.shortest_plan(unprized, cast, recipe.par - 1) is not none { return none }

  plan = try solver.shortest_plan(start, cast, recipe.par)
  if plan.size < recipe.par { return none }
  if recipe.has_lure and not lure.is_set(start, cast, recipe.par) { return none }
  Room.of(cast, start, plan)
}

// Room.of would refuse unfair flaws too, but only after the far slower search for a plan.
fn has_right_flaws(past: [Event], recipe: Recipe) -> Bool {
  claim if result { has_flaws(past, recipe.must_go, recipe.must_stay) }

  var found = List<Int>()
  for id, event in past {
    invariant found == range_list(0, id).filter(other => past[other].is_flaw)

    if event.is_flaw { found.push(id) }
  }

  // A room that one flaw accounts for would be over before there was anything else to think about.
  for flaw in found {
    if fallout(past, flaw).count(id => past[id].is_accident()) == recipe.accidents { return false }
  }

  found.size == recipe.must_go + recipe.must_stay
    and found.count(id => flaws.lends_to_heart(past, id)) == recipe.must_stay
    and flaws.are_fair(past)
}

// Each flawed thing lends a step to a heart: the flaw if it must stay, or else the step before.
fn choose_loans(recipe: Recipe, edit rng: Rng) -> List<Loan> {
  var loans = List<Loan>()
  for at in 0..recipe.must_go + recipe.must_stay {
    step = if at < recipe.must_go { lore.flawed_step - 1 } else { lore.flawed_step }
    taken = loans.flat_map(parties)
    open = lore.night_loans.filter(
      loan => loan.debt.step == step and not parties(loan).any(thing => taken.has(thing))
    )
    loans.push(open[rng.below(open.size)])
  }

  loans
}

fn parties(loan: Loan) -> List<Thing> { [loan.debt.from, loan.heir] }

// Unlike `Rng.choice`, `below` is promised to give the same results in later versions of Stet.
fn pick(things: [Thing], edit rng: Rng) -> Thing? {
  if things.is_empty() { return none }
  things[rng.below(things.size)]
}

fn possible_guests(evening: Evening) -> List<Thing> {
  if evening == :monday { return [:knitting, :boots, :supper] }
  Thing.all.filter(thing => not tea_things.has(thing))
}

// The week always begins with the cozy snagging the pot.
fn possible_culprits(evening: Evening, cast: [Thing]) -> List<Thing> {
  if evening == :monday { return [:cozy] }
  cast.filter(thing => thing != :teapot)
}

// One flaw or piece of mischief in a chain, and what it harms.
data Link {
  flawed: Thing?,
  is_provoked: Bool,
  smashes_teapot: Bool,
  other_victims: Int,
  marked_victim: Thing? = none,
}

fn Link.accidents(self) -> Int {
  @other_victims + [@smashes_teapot, @marked_victim is not none].count(does => does)
}

// Every chain ends in an accident, and the first in the teapot's. The rest fall anywhere.
fn plot(recipe: Recipe, loans: [Loan], edit rng: Rng) -> List<Link> {
  flawed = loans.map(loan => loan.debt.from)

  // A flaw can start any chain, so that the teapot's doesn't give away which must go.
  var starters = List.filled_by(recipe.chains.size, chain => flawed.get(chain))
  if not flawed.is_empty() { rng.shuffle(edit starters) }

  // The one that must go is the first of `flawed`, and a lure needs it in the last chain.
  if recipe.has_lure { starters.sort_by(starter => starter == flawed[0]) }

  var links = List<Link>()
  for chain, length in recipe.chains {
    for at in 0..length {
      is_last = at == length - 1
      other_victims = if is_last and chain > 0 { 1 } else { 0 }
      links.push(Link {
        flawed: if at == 0 { starters[chain] } else { none },
        is_provoked: at > 0,
        smashes_teapot: is_last and chain == 0,
        other_victims,
      })
    }
  }

  if recipe.has_lure {
    lay_lure(edit links, flawed[0], loans[rng.below(loans.size)].heir)
  }

  for _ in links.sum(link => link.accidents())..recipe.accidents {
    links[rng.below(links.size)].other_victims += 1
  }

  links
}

// A lure hardly ever comes by chance, so the last chain is laid out as one. Its mischief has three
// victims, but came of a flaw that must go anyway, for an accident that will lie under the heir's
// heart. The chain before harms the flawed thing, so that the flaw looks slow to reach.
fn lay_lure(edit links: [Link], flawed: Thing, heir: Thing) {
  bait = links.size - 1
  links[bait].other_victims = 3
  links[bait - 1].marked_victim = heir
  links[bait - 2].marked_victim = flawed
  links[bait - 2].other_victims = 0
}

// Returns the mischief, or none if a hazard finds nothing left to harm, since each thing has one
// accident at most.
fn make_trouble(
  edit story: Story,
  cast: [Thing],
  culprits: [Thing],
  loans: [Loan],
  recipe: Recipe,
  edit rng: Rng,
) -> List<Hazard>? {
  var antics = List<Hazard>(), previous: Hazard? = none
  links = plot(recipe, loans, edit rng)
  reserved = [Thing.teapot] + links.filter_map(link => link.marked_victim)
  for link in links {
    provoked_by = if link.is_provoked { previous } else { none }
    hazard = if link.flawed is some(thing) {
      mischief.botch(edit story, thing)
    } else {
      mischief.stir_up(edit story, culprits[antics.size], provoked_by)
    }

    if link.smashes_teapot { hazard.harm(edit story, :teapot) }
    if link.marked_victim is some(victim) {
      if story.is_harmed(victim) { return none }
      hazard.harm(edit story, victim)
    }

    for _ in 0..link.other_victims {
      bystanders = cast.filter(
        thing => not reserved.has(thing) and thing != hazard.culprit and not story.is_harmed(thing)
      )
      hazard.harm(edit story, try pick(bystanders, edit rng))
    }

    previous = hazard
    if link.flawed is none { antics.push(hazard) }
  }

  antics
}
