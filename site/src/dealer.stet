// Invents rooms. It writes stories at random until one is a puzzle of the right size.
import random { Rng }

import ./cast { Cast, pick }
import ./evenings { Evening, Recipe }
import ./events { Event, fallout }
import ./flaws { is_shared }
import ./lure
import ./mischief { Hazard }
import ./room { Room }
import ./solver
import ./story { Story }
import ./things { Thing }
import ./timeline { Timeline }
import ./trouble

// The same evening and number always give the same room.
pub fn deal(evening: Evening, number: Int) -> Room {
  claim result.plan.size == evenings.recipe_for(evening).par and result.favorite is none

  // The week has no flaws. Each night has one that isn't shared, and so must go (room.stet).
  claim match evening {
    :dusk => has_flaws(result.start.events, 1, 0)
    :midnight | :dawn => has_flaws(result.start.events, 1, 1)
    else => has_flaws(result.start.events, 0, 0)
  }

  // When the game says that it can't be done in fewer, that's true.
  claim every other: List<Thing> {
    if solver.solves(result.start, result.things, other) { other.size >= result.plan.size }
  }

  recipe = evenings.recipe_for(evening)
  var rng = random.stream(number, Int(evening))
  loop {
    if draft(recipe, edit rng) is some(room) { return room }
  }
}

spec fn has_flaws(past: [Event], unshared: Int, shared: Int) -> Bool {
  found = range_list(0, past.size).filter(id => past[id].is_flaw)
  found.size == unshared + shared and found.count(id => is_shared(past, id)) == shared
}

fn draft(recipe: Recipe, edit rng: Rng) -> Room? {
  cast = Cast.draw(recipe, edit rng)
  room_for(try write_story(recipe, cast, edit rng), cast.things, recipe)
}

// Returns none if it runs out of things to harm, or to give a keepsake to.
fn write_story(recipe: Recipe, cast: Cast, edit rng: Rng) -> Story? {
  var story = Story(cast.things)
  for thing in cast.guests[..recipe.early] { story.add_keepsake(thing) }
  hazards = try trouble.make(edit story, recipe, cast, edit rng)
  for heirloom in cast.heirlooms { story.add_heirloom(heirloom) }
  for _ in 0..recipe.burying { story.add_keepsake(try pick_victim(story, cast, edit rng)) }
  for hazard in rng.sample(hazards, recipe.lucky) {
    hazard.bless(edit story, try pick_onlooker(story, cast, hazard, edit rng))
  }

  story
}

// A thing whose keepsake would lie on top of its accident.
fn pick_victim(story: Story, cast: Cast, edit rng: Rng) -> Thing? {
  pick(
    cast.unflawed.filter(thing => story.is_harmed(thing) and not story.has_keepsake(thing)),
    edit rng,
  )
}

// A thing whose keepsake could come of another's mischief.
fn pick_onlooker(story: Story, cast: Cast, hazard: Hazard, edit rng: Rng) -> Thing? {
  pick(
    cast.unflawed.filter(thing => thing != hazard.culprit and not story.has_keepsake(thing)),
    edit rng,
  )
}

// Returns none unless the story is the puzzle that the recipe asks for.
fn room_for(take story: Story, things: [Thing], recipe: Recipe) -> Room? {
  before_hearts = try Timeline.of(story.events)
  story.give_housework_hearts()
  start = try Timeline.of(story.events)
  if not has_right_flaws(start.events, recipe) { return none }

  // A shortcut through the knitting or the supper rules a story out too. Looking for one after they
  // have their hearts would let other stories through, and so change the rooms that addresses open.
  if solver.shortest_plan(before_hearts, things, recipe.par - 1) is not none { return none }

  plan = try solver.shortest_plan(start, things, recipe.par)
  if plan.size < recipe.par { return none }
  if recipe.has_lure and not lure.is_set(start, things, recipe.par) { return none }
  Room.of(things, start, plan)
}

// Room.of would refuse unfair flaws too, but only after the far slower search for a plan.
fn has_right_flaws(past: [Event], recipe: Recipe) -> Bool {
  claim if result { has_flaws(past, recipe.must_go, recipe.must_stay) }

  var found = List<Int>()
  for id, event in past {
    invariant found == range_list(0, id).filter(other => past[other].is_flaw)

    if event.is_flaw { found.push(id) }
  }

  // A room that one flaw accounts for would be over before there was anything else to think about.
  for flaw in found {
    if fallout(past, flaw).count(id => past[id].is_accident()) == recipe.accidents { return false }
  }

  found.size == recipe.must_go + recipe.must_stay
    and found.count(id => flaws.lends_to_heart(past, id)) == recipe.must_stay
    and flaws.are_fair(past)
}
