import ./dealer
import ./events { Event }
import ./forecast
import ./room { Room }
import ./things { Thing }

// Whether rewinding to an event undoes all that came of it.
fn is_cut_clean(room: Room, id: Int) -> Bool {
  undone = forecast.rewinding_to(room.start, id).undone
  events.fallout(room.start.events, id).all(later => undone.has(later))
}

fn is_won_by(room: Room, rewinds: [Thing]) -> Bool {
  end = room.start.after(rewinds)
  end.is_mended() and end.is_unspoiled() and rewinds.size == room.plan.size
}

fn led_to(past: [Event], id: Int, is_wanted: fn(Event) -> Bool) -> Bool {
  events.fallout(past, id).any(other => is_wanted(past[other]))
}

fn hides_accident(past: [Event], thing: Thing) -> Bool {
  history = events.history_of(past, thing)
  accident = history.first_where(id => past[id].is_accident()) else return false
  history.any(id => id > accident and past[id].is_precious())
}

// Whether a lesson is true of a room. One that's reworded has to be given its meaning here.
fn is_true_of(lesson: Str, room: Room) -> Bool {
  past = room.start.events
  mischief = events.ids_where(past, event => event.kind == :mischief)
  match lesson {
    "Both accidents began with the cozy. Rewind it by one event, and then let go." =>
      past.count(event => event.is_accident()) == 2 and is_won_by(room, [:cozy])
    "Follow the red threads back. Cutting a chain undoes all that came after, but its root may lie buried." =>
      mischief.all(id => is_cut_clean(room, id))
    "An accident lies behind something precious. Leave that thing be, and undo the cause." =>
      room.things.any(thing => hides_accident(past, thing) and not room.plan.has(thing))
    "Some good came of the mischief. Cut the chain after the gold thread leaves it." =>
      mischief.any(id => led_to(past, id, event => event.is_precious()))
    else => false
  }
}

// The later evenings' lessons only tell of the rules, and nights.tests checks what the nights' say.
test "a lesson that says how to mend a room is true of each of its evening's first 300" {
  evening = each(Evening.monday, Evening.tuesday, Evening.wednesday, Evening.thursday)
  numbers = List.filled_by(300, at => at + 1)
  expect numbers.count(number => not is_true_of(evening.lesson, dealer.deal(evening, number))) == 0
}
