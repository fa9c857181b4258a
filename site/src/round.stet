// One attempt at a room: the wand, the button and the wizard's walk home.
import ./events { Event, stems_from }
import ./flaws { is_shared }
import ./room { Room }
import ./things { Thing }
import ./timeline { Timeline, goes_with_root }
import ./undoing {
  spares_knitting_and_supper, spares_making, spares_precious, spares_teapot, undoes_accidents,
  undone_after,
}
import ./verdict { Verdict, has_teapot, judge }
import ./wand { Wand }

// The wizard only sets out at the first press, so there's as long as you like to study the room.
pub type Phase = studying | racing | over

// One press of the button. `charge_ms` builds up to its next rewind.
type Hold { charge_ms: Int = 0, rewinds: Int = 0 }

// The spell is overeager, so each rewind comes sooner than the last.
fn Hold.needed_ms(self) -> Int { max(520 - 80 * @rewinds, 240) }

pub type Round {
  pub readonly room: Room,
  pub readonly timeline: Timeline,
  pub readonly wand: Wand,
  pub readonly phase: Phase = :studying,
  // The thing that each rewind struck, in order.
  pub readonly rewound: List<Thing> = [],
  pub readonly elapsed_ms: Int = 0,
  hold: Hold? = none,
}
  // The timeline is just what the listed rewinds make of the room, so none goes uncounted.
  claim identical(@timeline.events, @room.start.events)
  claim @timeline.undone == undone_after(@room.start.events, [], @rewound)
  // Nobody is charged for a rewind that undid nothing.
  claim each_undid_something(@room.start.events, @rewound)
  claim every thing in @rewound { @room.things.has(thing) }
  claim every method {
    identical(@room, old @room) and (old @rewound).is_prefix_of(@rewound)
  }
  // Only the passing of time rewinds anything, or brings the wizard nearer.
  claim every method except [advance, charge_spell] {
    @rewound == old @rewound and @elapsed_ms == old @elapsed_ms
  }
  // The wand's swing spans every shelf. Its pace never changes, so nor does the time allowed.
  claim @wand.places == @room.things.size
  claim every method { @wand.ms_per_place == old @wand.ms_per_place }
  // The wizard waits for the first press, and nothing else starts him off.
  claim if @phase == :studying { @elapsed_ms == 0 and @rewound.is_empty() and @hold is none }
  claim every method except [press] { (@phase == :studying) == (old @phase == :studying) }
  // A round is over just when time is up, or the button is let go with nothing left to play for.
  claim (@phase == :over)
    == (@elapsed_ms >= walk_ms(@room, @wand) or (@hold is none and is_settled(@timeline)))
  claim if @phase == :over { @hold is none }
  // Nothing changes after that, so a verdict is never taken back.
  claim every method {
    if old @phase == :over { identical(self, old self) }
  }

spec fn walk_ms(room: Room, wand: Wand) -> Int {
  10_000 + room.plan.size * (2 * wand.places * wand.ms_per_place)
}

spec fn is_settled(timeline: Timeline) -> Bool {
  undoes_accidents(timeline.events, timeline.undone)
    or not spares_teapot(timeline.events, timeline.undone)
}

spec fn each_undid_something(past: [Event], rewinds: [Thing]) -> Bool {
  every at in 0..rewinds.size {
    undone_after(past, [], rewinds[..at]).size < undone_after(past, [], rewinds[..at + 1]).size
  }
}

pub fn Round.new(take room: Room, ms_per_place: Int) -> Round {
  require ms_per_place >= 1
  claim identical(result.timeline, room.start) and result.phase == :studying
  claim identical(result.room, room) and result.rewound.is_empty()
  claim result.wand.ms_per_place == ms_per_place

  wand = Wand(room.things.size, ms_per_place)
  Round { timeline: room.start, wand, room }
}

// A round that hasn't begun, in another room with the same shelves. The wand swings on from where
// it is.
pub fn Round.moved_to(self, take room: Room) -> Round {
  proved require @phase == :studying and room.things == @room.things

  Round { timeline: room.start, wand: @wand, room }
}

pub fn Round.target(self) -> Thing { @room.things[@wand.place()] }
pub fn Round.is_held(self) -> Bool { @hold is not none }

// How near the next rewind is, from 0 to 1.
pub fn Round.charge(self) -> F64 {
  hold = @hold else return 0.0
  F64(hold.charge_ms) / F64(hold.needed_ms())
}

// There's time to wait a whole swing for each step of the room's plan, and ten seconds more.
pub fn Round.allowed_ms(self) -> Int { 10_000 + @room.plan.size * @wand.period_ms() }

pub fn Round.seconds_left(self) -> Int {
  // Nobody is caught while the clock still shows some time, and play never goes on once it doesn't.
  claim if @phase == :over and not is_settled(@timeline) { result == 0 }
  claim if @phase != :over { result >= 1 }

  // It shows the time that's really left, to within a second.
  spec left_ms = max(walk_ms(@room, @wand) - @elapsed_ms, 0)
  claim left_ms <= 1000 * result < left_ms + 1000

  max(@allowed_ms() - @elapsed_ms, 0).ceil_div(1000)
}

pub fn Round.verdict(self) -> Verdict {
  spec past = @room.start.events
  spec end = undone_after(past, [], @rewound)
  claim (result.stars >= 1) == (spares_teapot(past, end) and undoes_accidents(past, end))
  claim (result.stars >= 2) == (result.stars >= 1 and spares_precious(past, end))
  claim (result.stars == 3) == (result.stars >= 2 and @rewound.size <= @room.plan.size)

  // Whichever events have the hearts, unmaking the knitting or the supper costs two stars.
  claim if not spares_knitting_and_supper(past, end) { result.stars <= 1 }

  // Nobody who has undone any step in the making of their favorite gets more than one star.
  claim if @room.favorite is some(thing) and not spares_making(past, end, thing) {
    result.stars <= 1
  }

  // Nobody earns two stars without undoing the flaw that must go, or after undoing one that's
  // shared.
  claim if result.stars >= 2 {
    every id in 0..past.size {
      if past[id].is_flaw { end.has(id) == not is_shared(past, id) }
    }
  }

  // The help's answer never lets anyone down, and doing nothing never earns a star.
  claim if @rewound == @room.plan { result == :perfect }
  claim if @rewound.is_empty() { result == :caught }

  prove every root in end {
    every id in 0..past.size {
      if stems_from(past, id, root) { end.has(id) }
    }
  } by {
    goes_with_root(@timeline, id, root)
  }

  prove every root in end {
    every id in 0..past.size {
      if flaws.stems_quietly(past, id, root) { end.has(id) }
    }
  } by {
    flaws.stems_all_the_same(past, id, root)
  }

  judge(@timeline, @rewound.size, @room.plan.size)
}

pub fn Round.press(edit self) {
  claim if old @phase != :over {
    @phase == :racing and @hold == (old @hold else Hold { charge_ms: 0, rewinds: 0 })
  }

  if @phase == :over or @is_held() { return }
  @phase = :racing
  @hold = Hold {}
}

// A mended room only counts once the button is let go, so even the last rewind can be overdone.
pub fn Round.release(edit self) {
  claim @hold is none

  @hold = none
  if @timeline.is_mended() or not has_teapot(@timeline) { @phase = :over }
}

// Whether the wand has stayed on one thing, which had some history left to rewind.
spec fn has_dwelt(before: Round, now: Round) -> Bool {
  now.wand.place() == before.wand.place() and before.timeline.latest(now.target()) is not none
}

pub fn Round.advance(edit self, ms: Int) {
  // Only a held wand rewinds, and then just the thing that it points at, by one event.
  claim identical(@timeline, old @timeline)
    or (old @hold is not none and identical(@timeline, (old @timeline).after([@target()])))
  claim if identical(@timeline, old @timeline) {
    @rewound == old @rewound
  } else {
    @rewound == old @rewound + [@target()]
  }

  claim if old @phase == :racing { @elapsed_ms == old @elapsed_ms + ms }

  // Time alone never presses the button, and only the wizard's arrival lets go of it.
  claim (@hold is not none) == (old @hold is not none and @phase != :over)

  // The charge is the time spent on this one event. The first of a hold goes after 520 ms, and each
  // later one 80 ms sooner, down to 240.
  claim if old @hold is some(before) {
    (@rewound != old @rewound)
      == (has_dwelt(old self, self)
        and before.charge_ms + ms >= max(520 - 80 * before.rewinds, 240))
  }

  claim if old @hold is some(before) and @hold is some(now) {
    now.charge_ms
        == (if has_dwelt(old self, self) and @rewound == old @rewound {
          before.charge_ms + ms
        } else {
          0
        })
      and now.rewinds == before.rewinds + @rewound.size - old @rewound.size
  }

  if @phase == :over { return }
  place_before = @wand.place()
  @wand.swing(ms, @is_held())
  @charge_spell(ms, @wand.place() != place_before)

  deadline = @allowed_ms()
  if @phase == :racing { @elapsed_ms += ms }
  if @elapsed_ms >= deadline {
    @hold = none
    @phase = :over
  }
}

// The charge starts afresh at each thing, so a late press doesn't strike the neighbor at once.
fn Round.charge_spell(edit self, ms: Int, has_moved_on: Bool) {
  hold = @hold else return
  target = @target()
  if has_moved_on or @timeline.latest(target) is none {
    @hold = Hold { rewinds: hold.rewinds }
  } else if hold.charge_ms + ms < hold.needed_ms() {
    @hold = Hold { ..hold, charge_ms: hold.charge_ms + ms }
  } else {
    @hold = Hold { rewinds: hold.rewinds + 1 }
    @timeline.rewind(target)
    @rewound.push(target)
  }
}
