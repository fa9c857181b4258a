// A room's history while it's being written.
import ./events { Event, Kind }
import ./lore { Heirloom, Step }
import ./things { Thing, housework }

pub data Story { events: List<Event> = [] }

// A story in which each of these things has just been made.
pub fn Story.new(cast: [Thing]) -> Story {
  var story = Story {}
  for thing in Thing.all {
    if not cast.has(thing) { continue }
    for step in lore.making_of(thing) { _ = story.add(thing, :making, step) }
  }

  // Turning the teapot back into clay does away with the smash, but is no way to mend it.
  if story.making_ids(:teapot).last() is some(fired) { story.events[fired].heart = "the teapot" }
  story
}

pub fn Story.is_harmed(self, thing: Thing) -> Bool {
  @events.any(event => event.thing == thing and event.is_accident())
}

pub fn Story.has_keepsake(self, thing: Thing) -> Bool {
  @events.any(event => event.thing == thing and event.kind == :keepsake)
}

pub fn Story.add_keepsake(edit self, thing: Thing) {
  _ = @add(thing, :keepsake, lore.keepsake_of(thing))
}

pub fn Story.add_heirloom(edit self, heirloom: Heirloom) {
  _ = @add(heirloom.heir, :keepsake, Step {
    ..lore.keepsake_of(heirloom.heir),
    debt: heirloom.debt,
  })
}

// Retells a step of the thing's making as a flaw, and returns its id. It keeps any debt that it
// had.
pub fn Story.add_flaw(edit self, thing: Thing, text: Str) -> Int {
  id = @making_ids(thing)[lore.flawed_step]
  @events[id].text = @events[id].text.replace(lore.making_of(thing)[lore.flawed_step].text, text)
  @events[id].is_flaw = true
  id
}

// The knitting and the supper are always precious. Once the story is told, one that never came by
// its keepsake gets its heart on the last step of its making.
pub fn Story.give_housework_hearts(edit self) {
  for thing in housework {
    if not @has_keepsake(thing) and @making_ids(thing).last() is some(made) {
      @events[made].heart = Text(lore.heart_of(thing))
    }
  }
}

fn Story.making_ids(self, thing: Thing) -> List<Int> {
  events.history_of(@events, thing).filter(id => @events[id].kind == :making)
}

// Adds an event, and returns its id. It depends on the thing's having been made so far, but not on
// whatever else has happened to the thing since.
pub fn Story.add(edit self, thing: Thing, kind: Kind, step: Step, cause: Int? = none) -> Int {
  var event = Event { thing, kind, text: step.text }
  if @making_ids(thing).last() is some(made) { event.causes.push(made) }
  if step.debt is some(debt) and @making_ids(debt.from).get(debt.step) is some(lent) {
    event.causes.push(lent)
    event.text += ", {debt.text}"
  }

  if cause is some(id) { event.causes.push(id) }
  if kind == :keepsake { event.heart = Text(lore.heart_of(thing)) }
  @events.push(event)
  @events.size - 1
}
