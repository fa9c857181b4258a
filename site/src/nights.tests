// Checks the nights' rooms against the rules in README.md, by way of the model.
import ./dealer
import ./evenings { Evening }
import ./events { Event }
import ./lure
import ./model { accidents, bit, clean_endings, hearts, set_of, spread }
import ./things { Thing }

const nights: List<Evening> = [:dusk, :midnight, :dawn]

fn is_shared(past: [Event], step: Int) -> Bool {
  others = set_of(past, event => event.thing != past[step].thing)
  (spread(past, step, passable: set_of(past, it => it.kind != :mischief)) & hearts(past) & others)
    != 0
}

// Its first trouble has to befall another thing, or else no thread would show it.
fn leads_to_accident(past: [Event], flaw: Int) -> Bool {
  trouble = set_of(past, event => event.kind is :mischief | :accident(_))
  for id, event in past {
    if event.thing == past[flaw].thing or not event.causes.has(flaw) { continue }
    if (trouble & bit(id)) != 0 and (spread(past, id) & accidents(past)) != 0 { return true }
  }

  false
}

// The flaws that are undone in every ending that earns two stars.
fn must_go(past: [Event]) -> List<Int> {
  endings = clean_endings(past, 0)
  flaws_of(past).filter(id => endings.all(((state, _)) => (state & bit(id)) != 0))
}

fn flaws_of(past: [Event]) -> List<Int> {
  List.filled_by(past.size, id => id).filter(id => past[id].is_flaw)
}

// What rewinding to a bead undoes at the start, and how many rewinds that takes.
fn rewound_to(past: [Event], bead: Int) -> (Int, Int) {
  var undone = 0, rewinds = 0
  for id in reverse bead..past.size {
    if past[id].thing != past[bead].thing or (undone & bit(id)) != 0 { continue }
    undone |= spread(past, id)
    rewinds += 1
  }

  (undone, rewinds)
}

// For each bead that looks best at the start, the fewest rewinds in all that earn two stars from
// it.
fn totals_after_lures(past: [Event]) -> List<Int?> {
  safe = List
    .filled_by(past.size, id => rewound_to(past, id))
    .filter(((undone, _)) => (undone & hearts(past)) == 0)

  // No thing has more than six beads, so sixtieths are exact.
  rates =
    safe.map(((undone, rewinds)) => 60 * Int((undone & accidents(past)).count_ones()) / rewinds)
  var totals = List<Int?>()
  for at, (undone, rewinds) in safe {
    if rates[at] != rates.max() { continue }
    totals.push(clean_endings(past, undone).first().map(((_, more)) => rewinds + more))
  }

  totals
}

// slow/every_night.sh calls this too.
fn broken_rule(night: Evening, number: Int) -> Text? {
  room = dealer.deal(night, number)
  past = room.start.events
  (things, par) = if night == :dusk { (6, 3) } else { (7, 4) }
  if room.things.size != things { return "the number of things" }
  if room.plan.size != par or clean_endings(past, 0).first()?.1 != par { return "par" }
  broken_flaw_rule(night, past, par)
}

pub fn broken_flaw_rule(night: Evening, past: [Event], par: Int) -> Text? {
  staying = if night == :dusk { 0 } else { 1 }
  flaws = flaws_of(past)
  if flaws.size != 1 + staying { return "the number of flaws" }
  if flaws.count(id => is_shared(past, id)) != staying { return "a flaw must stay" }
  [going] = must_go(past) else return "one flaw must go"
  before = past[..going].find_last_where(event => event.thing == past[going].thing)
  if before.map(step => is_shared(past, step)) != true { return "the step before is shared" }

  for flaw in flaws {
    own = set_of(past, event => event.thing == past[flaw].thing)
    if past[flaw].kind != :making { return "a flaw is a step in a making" }
    if flaws.count(id => (own & bit(id)) != 0) > 1 { return "one flaw to a thing" }
    if (own & hearts(past)) != 0 { return "a thing with a heart has no flaw" }
    if not leads_to_accident(past, flaw) { return "a flaw leads to an accident" }
  }

  if night == :dawn {
    totals = totals_after_lures(past)
    if totals.is_empty() or not totals.all(total => total is some(n) and n > par) {
      return "the lure"
    }
  }

  none
}

test "the first and last rooms of each night keep every rule" {
  expect broken_rule(each(nights), each(1..=25) + each(0, 9974)) is none
}

test "on each night, any of the nine things that can have a flaw may have the one that must go" {
  night = each(nights)
  var owners = Set<Thing>()
  for number in 1..=120 {
    past = dealer.deal(night, number).start.events
    for id in flaws_of(past) {
      if not is_shared(past, id) { owners.add(past[id].thing) }
    }
  }

  expect owners.size == 9
}

test "the dealer sees a lure in just the rooms where the model does" {
  var lured = 0
  for number in 1..=60 {
    room = dealer.deal(:midnight, number)
    is_lured = totals_after_lures(room.start.events).all(total => total != 4)
    expect lure.is_set(room.start, room.things, 4) == is_lured
    if is_lured { lured += 1 }
  }

  expect 0 < lured < 60
}

test "the week has no flaws" {
  expect flaws_of(dealer.deal(each(Evening.all[..7]), each(1, 9999)).start.events) == []
}
