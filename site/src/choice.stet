// Which room is being played. It's kept in the address, so that a room can be sent to a friend.
import ./evenings { Evening }

pub const rooms_per_evening = 9999

pub type RoomNumber = Int where 1 <= it <= rooms_per_evening
pub data Choice { evening: Evening, number: RoomNumber }

// Reads the address's two parameters. One that's missing or makes no sense is taken from `usual`.
pub fn Choice.read(evening: Str, number: Str, usual: Choice) -> Choice {
  Choice {
    evening: Evening.from_name(evening) else usual.evening,
    number: read_number(number) else usual.number,
  }
}

fn read_number(text: Str) -> RoomNumber? { RoomNumber.of(try text.to_int()) }
