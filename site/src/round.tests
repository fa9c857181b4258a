import ./dealer
import ./evenings { Evening }
import ./samples { loosened, smashed, tangled, tea_room }

// The wand starts on the cozy.
fn tea_round() -> Round { Round(tea_room(), 1000) }

fn Round.wait(edit self, ms: Int) {
  for _ in 0..ms / 20 { @advance(20) }
}

test "nothing happens, and the wizard stays put, until the first press" {
  var round = tea_round()
  round.wait(60_000)
  expect round.phase == :studying
    and round.seconds_left() == 16
    and round.timeline.undone.is_empty()
}

test "holding rewinds one event at a time, each sooner than the last" {
  var round = tea_round(), times = List<Int>()
  round.press()
  while round.target() == :cozy {
    round.advance(20)
    if round.rewound.size > times.size { times.push(round.elapsed_ms) }
  }

  expect times == [520, 960, 1320]
}

test "short presses don't add up, and a second press doesn't restart the first" {
  var round = tea_round()
  for _ in 0..2 {
    round.release()
    round.press()
    round.wait(400)
  }

  expect round.rewound.is_empty()
  round.press()
  round.wait(120)
  expect round.timeline.undone == [loosened, smashed, tangled]
}

test "a hold carries on to the next thing, with its charge begun again" {
  var round = tea_round()
  round.wait(400)
  round.press()
  round.wait(700)
  expect round.target() == :boots and round.rewound.is_empty()
  round.wait(200)
  expect round.timeline.undone == [tangled]
}

test "a mended room is finished by letting go, and can't be touched afterward" {
  var round = tea_round()
  round.press()
  round.wait(600)
  expect round.phase == :racing
  round.release()
  round.press()
  round.wait(5000)
  expect round.phase == :over and round.rewound == [:cozy]
}

test "the wizard's arrival ends a hold, and a thing with no history left costs no rewinds" {
  var round = tea_round()
  round.press()
  round.wait(15_980)
  expect round.phase == :racing and round.seconds_left() == 1
  round.wait(20)
  expect round.phase == :over and not round.is_held()
  expect round.rewound == [:cozy, :cozy, :cozy, :teapot, :teapot]
}

test "letting go without having pressed doesn't start the wizard" {
  var round = tea_round()
  round.release()
  round.wait(60_000)
  expect round.phase == :studying
}

// The wand reaches the cozy with a second to go, and is still on it when the wizard walks in.
fn hold_for_last(ms: Int) -> Round {
  var round = tea_round()
  round.wait(1500)
  round.press()
  round.release()
  round.wait(16_000 - ms)
  expect round.target() == :cozy
  round.press()
  round.wait(ms - 20)
  expect round.phase == :racing and round.is_held()
  round.wait(20)
  expect round.phase == :over and not round.is_held()
  round
}

test "a room that's mended when the wizard arrives counts, though the button is still held" {
  var round = hold_for_last(800)
  expect round.verdict() == :perfect
  round.wait(5000)
  round.release()
  expect round.verdict() == :perfect and round.rewound == [:cozy]
}

test "a rewind on the very last frame counts, and one that's a frame short doesn't" {
  expect hold_for_last(520).verdict() == :perfect
  expect hold_for_last(500).verdict() == :caught
}

// Waits for the wand to arrive, and is a fifth of a second late both to press and to let go.
fn Round.rewind_by_hand(edit self, thing: Thing) {
  while @target() == thing and @phase != :over { @advance(20) }
  while @target() != thing and @phase != :over { @advance(20) }
  @wait(200)
  @press()
  count = @rewound.size
  while @rewound.size == count and @phase != :over { @advance(20) }
  @wait(200)
  @release()
}

test "someone with ordinary reflexes can follow a room's plan before the wizard is home" {
  evening = each(Evening.all)
  for number in 1..=8 {
    room = dealer.deal(evening, number)
    var round = Round(room, evening.ms_per_place())
    for thing in room.plan { round.rewind_by_hand(thing) }
    expect round.phase == :over and round.seconds_left() >= 10
    expect round.verdict() == :perfect
  }
}

// An evening's rooms all have the same number of shelves, pace and par, so any one of them will do.
test "wherever the wand is, one rewind of any thing fits in a step's share of the time" {
  evening = each(Evening.all)
  room = dealer.deal(evening, 1)
  var idle = Round(room, evening.ms_per_place())
  for _ in 0..idle.wand.period_ms() by 200 {
    idle.wait(200)
    for thing in room.things {
      var round = copy idle
      round.press()
      round.release()
      round.rewind_by_hand(thing)
      expect round.rewound == [thing]
      expect round.elapsed_ms * room.plan.size < round.allowed_ms()
    }
  }
}
