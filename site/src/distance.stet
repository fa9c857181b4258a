// How many rewinds a room still needs. This is never run, and is only for the proof in solver.stet.
import ./events { Event }
import ./things { Thing }
import ./undoing {
  newest_standing, puts_right, spares_precious, undoes_accidents, undone_after, undone_after_one,
}

// Only `things` may be rewound, and at most `limit` times.
pub spec data Puzzle { events: [Event], things: [Thing], limit: Int }

// Whether `count` more rewinds, or fewer, can undo every accident and nothing precious.
pub spec fn can_finish(puzzle: Puzzle, undone: [Int], count: Int) -> Bool {
  decreases count

  if count < 0 or not spares_precious(puzzle.events, undone) { return false }
  undoes_accidents(puzzle.events, undone)
    or (count > 0 and any thing in puzzle.things {
      can_finish(puzzle, undone_after_one(puzzle.events, undone, thing), count - 1)
    })
}

// The fewest rewinds that can finish, or else `cap` if it takes at least that many.
pub spec fn fewest(puzzle: Puzzle, undone: [Int], cap: Int) -> Int {
  decreases cap
  claim 0 <= result <= max(cap, 0)
  claim if result < cap { can_finish(puzzle, undone, result) }
  claim every count in 0..result { not can_finish(puzzle, undone, count) }

  if cap <= 0 { return 0 }
  sooner = fewest(puzzle, undone, cap - 1)
  if can_finish(puzzle, undone, sooner) { sooner } else { cap }
}

// It's one more than the limit if the room can't be put right within that.
pub spec fn distance_from(puzzle: Puzzle, undone: [Int]) -> Int {
  opaque

  claim if puzzle.limit >= 0 { 0 <= result <= puzzle.limit + 1 }
  claim if result <= puzzle.limit { spares_precious(puzzle.events, undone) }
  claim if result == 0 <= puzzle.limit { undoes_accidents(puzzle.events, undone) }

  fewest(puzzle, undone, puzzle.limit + 1)
}

pub proof fn some_rewind_gets_nearer(puzzle: Puzzle, undone: [Int]) {
  claim if 0 < distance_from(puzzle, undone) <= puzzle.limit {
    any thing in puzzle.things {
      distance_from(puzzle, undone_after_one(puzzle.events, undone, thing))
        < distance_from(puzzle, undone)
    }
  }
}

// It doesn't matter in what order the events came undone.
pub proof fn order_is_ignored(puzzle: Puzzle, one: [Int], other: [Int]) {
  require every id in 0..puzzle.events.size { one.has(id) == other.has(id) }
  claim distance_from(puzzle, one) == distance_from(puzzle, other)

  finishes_alike(puzzle, one, other, fewest(puzzle, one, puzzle.limit + 1))
  finishes_alike(puzzle, other, one, fewest(puzzle, other, puzzle.limit + 1))
}

proof fn finishes_alike(puzzle: Puzzle, one: [Int], other: [Int], count: Int) {
  require every id in 0..puzzle.events.size { one.has(id) == other.has(id) }
  decreases count
  claim if can_finish(puzzle, one, count) { can_finish(puzzle, other, count) }

  if count <= 0 { return }
  past = puzzle.events
  prove every thing in puzzle.things {
    if can_finish(puzzle, undone_after_one(past, one, thing), count - 1) {
      can_finish(puzzle, undone_after_one(past, other, thing), count - 1)
    }
  } by {
    prove newest_standing(past, one, thing) == newest_standing(past, other, thing)
    finishes_alike(
      puzzle,
      undone_after_one(past, one, thing),
      undone_after_one(past, other, thing),
      count - 1,
    )
  }
}

pub proof fn no_plan_is_shorter(puzzle: Puzzle, undone: [Int], plan: [Thing]) {
  require every thing in plan { puzzle.things.has(thing) }
  require puts_right(puzzle.events, undone, plan)
  claim distance_from(puzzle, undone) <= plan.size

  finishes_by_way_of(puzzle, undone, plan, 0)
}

proof fn finishes_by_way_of(puzzle: Puzzle, undone: [Int], plan: [Thing], count: Int) {
  require every thing in plan { puzzle.things.has(thing) }
  require can_finish(puzzle, undone_after(puzzle.events, undone, plan), count)
  decreases plan.size
  claim can_finish(puzzle, undone, plan.size + count)

  if plan.size > 0 {
    finishes_by_way_of(puzzle, undone, plan[..plan.size - 1], count + 1)
  }
}
