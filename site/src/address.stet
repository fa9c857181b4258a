// The page's address names the room and its favorite, so that they can be sent to a friend.
import router

import ./choice { Choice, RoomNumber }
import ./evenings { Evening }
import ./things { Thing }

// A part that's missing or makes no sense is taken from `usual`.
pub fn read_choice(usual: Choice) -> Choice {
  Choice {
    evening: Evening.from_name(router.query("evening") else "") else usual.evening,
    number: read_number() else usual.number,
  }
}

fn read_number() -> RoomNumber? { RoomNumber.of(try router.query("room")?.to_int()) }

pub fn read_favorite() -> Thing? { Thing.from_name(try router.query("favorite")) }

pub fn write(chosen: Choice, favorite: Thing?) {
  (evening, number) = (chosen.evening.name, chosen.number)
  if favorite is some(thing) {
    router.replace("?evening={evening}&room={number}&favorite={thing.name}")
  } else {
    router.replace("?evening={evening}&room={number}")
  }
}
