// Where everything stands in the picture. The things fan out around the apprentice's hand, and each
// one's events are strung toward the wand like beads, with the newest nearest to it.
import ./events
import ./room { Room }

pub const width = 1000
pub const height = 720
pub const hand = Point { x: 500.0, y: 590.0 }

const fan_half_width = 412.0
const fan_height = 500.0
const longest_history = 6.0
const wand_clearance = 125.0

pub data Point { x: F64, y: F64 }
pub Point is vector

pub fn Point.text(self) -> Text { "{@x.to_fixed(1)} {@y.to_fixed(1)}" }
pub fn Point.distance_to(self, other: Point) -> F64 { (@x - other.x).hypot(@y - other.y) }

pub fn degrees_per_place(places: Int) -> F64 { min(31.0, 165.0 / F64(places)) }

// The angle of one of the wand's positions, in degrees clockwise from straight up.
pub fn angle_at(position: F64, places: Int) -> F64 {
  (position - F64(places) / 2.0) * degrees_per_place(places)
}

pub fn from_hand(degrees: F64, distance: F64) -> Point {
  hand + Point { x: degrees.to_radians().sin(), y: -degrees.to_radians().cos() } * distance
}

// How far it is to the oval on which the things stand.
pub fn reach(degrees: F64) -> F64 {
  angle = degrees.to_radians()
  1.0 / (angle.sin() / fan_half_width).hypot(angle.cos() / fan_height)
}

pub fn thing_at(place: Int, places: Int) -> Point {
  degrees = angle_at(F64(place) + 0.5, places)
  from_hand(degrees, reach(degrees))
}

// The middle of each event's bead, by its id.
pub fn beads(room: Room) -> List<Point> {
  var points = List.filled(room.start.events.size, hand)
  for place, thing in room.things {
    degrees = angle_at(F64(place) + 0.5, room.things.size)

    // A string that hangs straight down has the shelf's label to clear.
    first = reach(degrees) - 90.0 - 22.0 * degrees.to_radians().cos()
    spacing = (first - wand_clearance) / (longest_history - 1.0)
    for at, id in events.history_of(room.start.events, thing) {
      points[id] = from_hand(degrees, first - spacing * F64(at))
    }
  }

  points
}
