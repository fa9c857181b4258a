import ./room { Room }
import ./timeline { Timeline }

const spun = 0
const knitted = 1
const fired = 2
const dormouse = 4
const laced = 5

// The cozy's flaw smashed the teapot, whose dormouse came later. The shoelaces share the wool.
fn dropped_stitch() -> List<Event> {
  [
    Event { thing: :cozy, kind: :making },
    Event { thing: :cozy, kind: :making, causes: [spun], is_flaw: true },
    Event { thing: :teapot, kind: :making, heart: "the teapot" },
    Event { thing: :teapot, kind: :accident(:smashed), causes: [fired, knitted] },
    Event { thing: :teapot, kind: :keepsake, causes: [fired], heart: "the dormouse" },
    Event { thing: :boots, kind: :keepsake, causes: [spun], heart: "the shoelaces" },
  ]
}

const shelf: List<Thing> = [:teapot, :boots, :cozy]

fn is_accepted(take past: List<Event>, plan: [Thing]) -> Bool {
  start = Timeline.of(past) else panic("each cause is an earlier id")
  Room.of(shelf, start, plan) is not none
}

test "a room may have a flaw that must go, or one that must stay" {
  var past = dropped_stitch()
  expect is_accepted(past, [:cozy])
  past[laced].causes = [knitted]
  past.remove(dormouse)
  expect is_accepted(past, [:teapot])
}

test "a flaw that could either go or stay is refused" {
  var past = dropped_stitch()
  past.remove(dormouse)
  expect not is_accepted(past, [:cozy])
}

test "a flaw that must go is refused unless the step just before it is shared" {
  var past = dropped_stitch()
  past[laced].causes = []
  expect not is_accepted(past, [:cozy])
}

test "a step isn't shared by a heart that came of mischief, or by a heart of its own thing's" {
  var past = dropped_stitch()
  expect lends_to_heart(past, spun) and not lends_to_heart(past, knitted)
  expect not lends_to_heart(past, fired)
  past.insert(laced, Event { thing: :boots, kind: :making, causes: [spun] })
  past[laced + 1].causes = [laced]
  expect lends_to_heart(past, spun)
  past[laced].kind = :mischief
  expect not lends_to_heart(past, spun)
}

test "a flawed thing may have no heart and no second flaw, and only a making can be flawed" {
  var past = dropped_stitch()
  match each(0..3) {
    0 => past[spun].heart = "the wool"
    1 => past[spun].is_flaw = true
    else => past[knitted].kind = :mischief
  }

  expect not is_accepted(past, [:cozy])
}
