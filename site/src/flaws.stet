// The two kinds of flaw, and the check that a room has no other kind.
import ./events { Event, fallout, stems_from }
import ./things { Thing }
import ./undoing { newest_standing, puts_right, spares_precious, undone_after }

// Whether the event `id` is `root`, or depended on it with no mischief in between.
pub spec fn stems_quietly(past: [Event], id: Int, root: Int) -> Bool {
  decreases id

  if not (0 <= id < past.size) { return false }
  id == root
    or (past[id].kind != :mischief
      and any cause in past[id].causes { 0 <= cause < id and stems_quietly(past, cause, root) })
}

pub spec fn is_shared(past: [Event], step: Int) -> Bool {
  0 <= step < past.size and any id in 0..past.size {
    past[id].heart is not none
      and past[id].thing != past[step].thing
      and stems_quietly(past, id, step)
  }
}

// Every way of undoing the accidents and sparing all that's precious undoes this flaw.
pub spec fn must_go(past: [Event], flaw: Int) -> Bool {
  every rewinds: List<Thing> {
    if puts_right(past, [], rewinds) { undone_after(past, [], rewinds).has(flaw) }
  }
}

// The event just before this one in its thing's history is shared.
pub spec fn follows_shared_step(past: [Event], flaw: Int) -> Bool {
  0 <= flaw < past.size and any step in 0..flaw {
    past[step].thing == past[flaw].thing
      and is_shared(past, step)
      and (every between in step + 1..flaw { past[between].thing != past[flaw].thing })
  }
}

// Each flaw is a step in the making of a thing that has no heart and no other flaw. Either it's
// shared, or it must go and one rewind too many loses a heart.
pub spec fn has_fair_flaws(past: [Event]) -> Bool {
  every flaw in 0..past.size {
    if past[flaw].is_flaw {
      past[flaw].kind == :making
        and (every id in 0..past.size {
          if past[id].thing == past[flaw].thing {
            past[id].heart is none and (id == flaw or not past[id].is_flaw)
          }
        })
        and (is_shared(past, flaw) or (must_go(past, flaw) and follows_shared_step(past, flaw)))
    }
  }
}

pub fn are_fair(past: [Event]) -> Bool {
  claim if result { has_fair_flaws(past) }

  for flaw, flawed in past {
    if not flawed.is_flaw { continue }
    if flawed.kind != :making { return false }
    for id, event in past {
      if event.thing == flawed.thing and (event.is_precious() or (event.is_flaw and id != flaw)) {
        return false
      }
    }

    if lends_to_heart(past, flaw) { continue }
    step = past[..flaw].find_last_where(event => event.thing == flawed.thing) else return false
    if not lends_to_heart(past, step) or can_be_spared(past, flaw) { return false }
  }

  true
}

pub fn lends_to_heart(past: [Event], step: Int) -> Bool {
  require 0 <= step < past.size
  claim result == is_shared(past, step)

  var heirs = List<Int>()
  for id, event in past {
    invariant every other: Int {
      heirs.has(other) == (other < id and stems_quietly(past, other, step))
    }

    if id == step or (event.kind != :mischief and event.causes.any(cause => heirs.has(cause))) {
      heirs.push(id)
    }
  }

  heirs.any(id => past[id].is_precious() and past[id].thing != past[step].thing)
}

// Whether each accident can be undone by some rewinds that leave the flaw and every heart standing.
fn can_be_spared(past: [Event], flaw: Int) -> Bool {
  claim if not result { must_go(past, flaw) }

  // The wand takes a thing's newest event first, so one that it mustn't strike guards all the rest.
  var guarded = List<Thing>(), within_reach = List<Int>()
  for root, event in reverse past {
    invariant every thing in guarded {
      any later in root..past.size {
        past[later].thing == thing and is_off_limits(past, flaw, later)
      }
    }

    invariant every later in root..past.size {
      is_guarded(past, flaw, later) or every id in 0..past.size {
        if stems_from(past, id, later) { within_reach.has(id) }
      }
    }

    if guarded.has(event.thing) { continue }
    doomed = fallout(past, root)
    if doomed.any(id => id == flaw or past[id].is_precious()) {
      guarded.push(event.thing)
    } else {
      within_reach.extend(doomed)
    }
  }

  for id, event in past {
    if event.is_accident() and not within_reach.has(id) {
      prove every rewinds: List<Thing> {
        if puts_right(past, [], rewinds) { undone_after(past, [], rewinds).has(flaw) }
      } by {
        strikes_nothing_guarded(past, flaw, rewinds)
      }

      return false
    }
  }

  true
}

// Undoing this event would undo the flaw or a heart.
spec fn is_off_limits(past: [Event], flaw: Int, root: Int) -> Bool {
  any id in 0..past.size {
    stems_from(past, id, root) and (id == flaw or past[id].heart is not none)
  }
}

// This event is off limits, or lies behind one of the same thing's that is.
spec fn is_guarded(past: [Event], flaw: Int, root: Int) -> Bool {
  0 <= root and any later in root..past.size {
    past[later].thing == past[root].thing and is_off_limits(past, flaw, later)
  }
}

proof fn strikes_nothing_guarded(past: [Event], flaw: Int, rewinds: [Thing]) {
  decreases rewinds.size

  spec end = undone_after(past, [], rewinds)
  claim if spares_precious(past, end) and not end.has(flaw) {
    every id in 0..past.size {
      if end.has(id) {
        any root in 0..past.size {
          stems_from(past, id, root) and not is_guarded(past, flaw, root)
        }
      }
    }
  }

  thing = rewinds.last() else return
  strikes_nothing_guarded(past, flaw, rewinds[..rewinds.size - 1])
  before = undone_after(past, [], rewinds[..rewinds.size - 1])
  struck = newest_standing(past, before, thing) else return
  if not spares_precious(past, end) or end.has(flaw) { return }
  prove spares_precious(past, before) and not before.has(flaw)
  prove not is_off_limits(past, flaw, struck)
  prove every later in 0..past.size {
    every root in 0..past.size {
      if stems_from(past, later, root) and is_off_limits(past, flaw, later) {
        is_off_limits(past, flaw, root)
      }
    }
  } by {
    prove every id in 0..past.size {
      if stems_from(past, id, later) and stems_from(past, later, root) {
        stems_from(past, id, root)
      }
    }
  }

  prove not is_guarded(past, flaw, struck)
}

pub proof fn stems_all_the_same(past: [Event], id: Int, root: Int) {
  require stems_quietly(past, id, root)
  decreases id
  claim stems_from(past, id, root)

  prove every cause in past[id].causes {
    if 0 <= cause < id and stems_quietly(past, cause, root) { stems_from(past, cause, root) }
  } by {
    stems_all_the_same(past, cause, root)
  }
}
