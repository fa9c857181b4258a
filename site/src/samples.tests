// A small history, written by hand, that the tests of the rules share.
import ./events { Event }
import ./room { Room }
import ./timeline { Timeline }

pub const spun = 0
pub const sewn = 1
pub const laced = 2
pub const glazed = 3
pub const loosened = 4
pub const smashed = 5
pub const tangled = 6
pub const dormouse = 7

// The dormouse came after the smash and doesn't depend on it, so only the cozy can mend the pot.
pub fn tea_time() -> Timeline {
  Timeline.of([
    Event { thing: :cozy, kind: :making },
    Event { thing: :cozy, kind: :making, causes: [spun] },
    Event { thing: :boots, kind: :keepsake, causes: [spun], heart: "the shoelaces" },
    Event { thing: :teapot, kind: :making, heart: "the teapot" },
    Event { thing: :cozy, kind: :mischief, causes: [sewn] },
    Event { thing: :teapot, kind: :accident(:smashed), causes: [glazed, loosened] },
    Event { thing: :boots, kind: :accident(:tangled), causes: [loosened] },
    Event { thing: :teapot, kind: :keepsake, causes: [glazed], heart: "the dormouse" },
  ]) else panic("the sample's causes come first")
}

pub fn tea_room() -> Room {
  Room.of([:cozy, :boots, :teapot], tea_time(), [:cozy]) else panic("the plan works")
}
