// Checks the nights' rooms, and any room's favorites, against the rules in README.md, by trying
// every way to play them. It shares no code with the spell, the solver or flaws.stet. A set of
// events is a bit for each id.
import ./dealer
import ./evenings { Evening }
import ./events { Event }
import ./favorite { Refusal }
import ./lure
import ./things { Thing }

const nights: List<Evening> = [:dusk, :midnight, :dawn]

fn bit(id: Int) -> Int { 1 << id }

fn set_of(past: [Event], is_member: fn(Event) -> Bool) -> Int {
  var set = 0
  for id, event in past {
    if is_member(event) { set |= bit(id) }
  }

  set
}

fn hearts(past: [Event]) -> Int { set_of(past, event => event.heart is not none) }
fn accidents(past: [Event]) -> Int { set_of(past, event => event.kind is :accident(_)) }

// The root, and what depends on it by way of the `passable` events alone.
fn spread(past: [Event], root: Int, passable: Int = -1) -> Int {
  var set = bit(root)
  for id in root + 1..past.size {
    if (passable & bit(id)) != 0 and past[id].causes.any(cause => (set & bit(cause)) != 0) {
      set |= bit(id)
    }
  }

  set
}

fn is_shared(past: [Event], step: Int) -> Bool {
  others = set_of(past, event => event.thing != past[step].thing)
  (spread(past, step, passable: set_of(past, it => it.kind != :mischief)) & hearts(past) & others)
    != 0
}

// Its first trouble has to befall another thing, or else no thread would show it.
fn leads_to_accident(past: [Event], flaw: Int) -> Bool {
  trouble = set_of(past, event => event.kind is :mischief | :accident(_))
  for id, event in past {
    if event.thing == past[flaw].thing or not event.causes.has(flaw) { continue }
    if (trouble & bit(id)) != 0 and (spread(past, id) & accidents(past)) != 0 { return true }
  }

  false
}

// Every mended room that has all its hearts, and the fewest rewinds that reach it from `undone`.
fn clean_endings(past: [Event], undone: Int) -> List<(Int, Int)> {
  spreads = List.filled_by(past.size, id => spread(past, id))
  (precious, wrong) = (hearts(past), accidents(past))
  var states: List<(Int, Int)> = [(undone, 0)], seen = Set.of([undone]), at = 0
  while at < states.size {
    (state, rewinds) = states[at]
    var struck = List<Thing>()
    for id, event in reverse past {
      if (state & bit(id)) != 0 or struck.has(event.thing) { continue }
      struck.push(event.thing)
      next = state | spreads[id]
      if (next & precious) != 0 or seen.has(next) { continue }
      seen.add(next)
      states.push((next, rewinds + 1))
    }

    at += 1
  }

  states.filter(((state, _)) => (state & wrong) == wrong)
}

// The flaws that are undone in every ending that earns two stars.
fn must_go(past: [Event]) -> List<Int> {
  endings = clean_endings(past, 0)
  flaws_of(past).filter(id => endings.all(((state, _)) => (state & bit(id)) != 0))
}

fn flaws_of(past: [Event]) -> List<Int> {
  List.filled_by(past.size, id => id).filter(id => past[id].is_flaw)
}

// What rewinding to a bead undoes at the start, and how many rewinds that takes.
fn rewound_to(past: [Event], bead: Int) -> (Int, Int) {
  var undone = 0, rewinds = 0
  for id in reverse bead..past.size {
    if past[id].thing != past[bead].thing or (undone & bit(id)) != 0 { continue }
    undone |= spread(past, id)
    rewinds += 1
  }

  (undone, rewinds)
}

// For each bead that looks best at the start, the fewest rewinds in all that earn two stars from
// it.
fn totals_after_lures(past: [Event]) -> List<Int?> {
  safe = List
    .filled_by(past.size, id => rewound_to(past, id))
    .filter(((undone, _)) => (undone & hearts(past)) == 0)

  // No thing has more than six beads, so sixtieths are exact.
  rates =
    safe.map(((undone, rewinds)) => 60 * Int((undone & accidents(past)).count_ones()) / rewinds)
  var totals = List<Int?>()
  for at, (undone, rewinds) in safe {
    if rates[at] != rates.max() { continue }
    totals.push(clean_endings(past, undone).first().map(((_, more)) => rewinds + more))
  }

  totals
}

// slow/every_night.sh calls this too.
fn broken_rule(night: Evening, number: Int) -> Text? {
  room = dealer.deal(night, number)
  past = room.start.events
  (things, par) = if night == :dusk { (6, 3) } else { (7, 4) }
  if room.things.size != things { return "the number of things" }
  if room.plan.size != par or clean_endings(past, 0).first()?.1 != par { return "par" }
  broken_flaw_rule(night, past, par)
}

fn broken_flaw_rule(night: Evening, past: [Event], par: Int) -> Text? {
  staying = if night == :dusk { 0 } else { 1 }
  flaws = flaws_of(past)
  if flaws.size != 1 + staying { return "the number of flaws" }
  if flaws.count(id => is_shared(past, id)) != staying { return "a flaw must stay" }
  [going] = must_go(past) else return "one flaw must go"
  before = past[..going].find_last_where(event => event.thing == past[going].thing)
  if before.map(step => is_shared(past, step)) != true { return "the step before is shared" }

  for flaw in flaws {
    own = set_of(past, event => event.thing == past[flaw].thing)
    if past[flaw].kind != :making { return "a flaw is a step in a making" }
    if flaws.count(id => (own & bit(id)) != 0) > 1 { return "one flaw to a thing" }
    if (own & hearts(past)) != 0 { return "a thing with a heart has no flaw" }
    if not leads_to_accident(past, flaw) { return "a flaw leads to an accident" }
  }

  if night == :dawn {
    totals = totals_after_lures(past)
    if totals.is_empty() or not totals.all(total => total is some(n) and n > par) {
      return "the lure"
    }
  }

  none
}

test "the first and last rooms of each night keep every rule" {
  expect broken_rule(each(nights), each(1..=25) + each(0, 9974)) is none
}

test "on each night, any of the nine things that can have a flaw may have the one that must go" {
  night = each(nights)
  var owners = Set<Thing>()
  for number in 1..=120 {
    past = dealer.deal(night, number).start.events
    for id in flaws_of(past) {
      if not is_shared(past, id) { owners.add(past[id].thing) }
    }
  }

  expect owners.size == 9
}

test "the dealer sees a lure in just the rooms where the model does" {
  var lured = 0
  for number in 1..=60 {
    room = dealer.deal(:midnight, number)
    is_lured = totals_after_lures(room.start.events).all(total => total != 4)
    expect lure.is_set(room.start, room.things, 4) == is_lured
    if is_lured { lured += 1 }
  }

  expect 0 < lured < 60
}

test "the week has no flaws" {
  expect flaws_of(dealer.deal(each(Evening.all[..7]), each(1, 9999)).start.events) == []
}

// The past with a heart on the last step of the thing's making.
fn with_heart(take past: List<Event>, thing: Thing) -> List<Event> {
  for id in reverse 0..past.size {
    if past[id].thing == thing and past[id].kind == :making {
      past[id].heart = "the {thing.name}"
      break
    }
  }

  past
}

fn expected_refusal(past: [Event], thing: Thing) -> Refusal? {
  own = set_of(past, event => event.thing == thing)
  if own == 0 { return :absent }
  if (own & hearts(past)) != 0 { return :has_heart }
  if (own & set_of(past, event => event.is_flaw)) != 0 { return :has_flaw }
  if clean_endings(with_heart(past, thing), 0).is_empty() { return :has_to_go }
  none
}

// Tries each of the twelve things as the favorite. slow/every_favorite.sh calls this too.
fn broken_favorite_rule(evening: Evening, number: Int) -> Text? {
  dealt = dealer.deal(evening, number)
  for thing in Thing.all {
    expected = expected_refusal(dealt.start.events, thing)
    room = favorite.favor(dealt, thing) catch refusal {
      if expected != refusal { return "{thing.name}: refused wrongly" }
      continue
    }

    if expected is not none { return "{thing.name}: not refused" }
    past = with_heart(dealt.start.events, thing)
    if room.start.events != past { return "{thing.name}: the heart" }
    par = room.plan.size
    if clean_endings(past, 0).first()?.1 != par { return "{thing.name}: par" }
    if par > dealt.plan.size + 1 { return "{thing.name}: par goes up by one at most" }
    if evening.is_night() and broken_flaw_rule(evening, past, par) is some(rule) {
      return "{thing.name}: {rule}"
    }
  }

  none
}

test "each favorite is refused or given its par as the model says, and the nights keep their rules" {
  expect broken_favorite_rule(each(Evening.all), each(1..=10)) is none
}

test "that holds in the rare rooms where a favorite raises par, or has to be unmade" {
  (evening, number) = each(
    (Evening.wednesday, 867),
    (Evening.saturday, 1445),
    (Evening.sunday, 3638),
    (Evening.dusk, 101),
    (Evening.dusk, 249),
    (Evening.midnight, 91),
    (Evening.midnight, 157),
    (Evening.dawn, 162),
  )
  expect broken_favorite_rule(evening, number) is none
}
