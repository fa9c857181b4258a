// Which room is being played.
import ./evenings { Evening }

pub const rooms_per_evening = 9999

pub type RoomNumber = Int where 1 <= it <= rooms_per_evening
pub data Choice { evening: Evening, number: RoomNumber }
