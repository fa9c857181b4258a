// The threads that run from an event to the events of other things that depended on it.
import ./layout { Point }
import ./room { Room }

// How far a thread may bow to either side, as a share of its length. The straighter come first.
const bows = [0.0, 0.12, -0.12, 0.2, -0.2, 0.28, -0.28, 0.36, -0.36, 0.45, -0.45, 0.56, -0.56]
const wanted_clearance = 27.0
const samples = 32

// Threads keep clear of the apprentice as they do of beads.
const apprentice: List<Point> =
  List.filled_by(14, n => layout.hand + Point { x: 0.0, y: 10.0 * F64(n) })

// A quadratic curve between the beads of two events.
pub data Thread { cause: Int, effect: Int, from: Point, control: Point, to: Point }

pub fn threads_of(room: Room) -> List<Thread> {
  obstacles = layout.beads(room) + apprentice
  past = room.start.events
  var threads = List<Thread>()
  for effect, event in past {
    for cause in event.causes {
      if past[cause].thing != event.thing { threads.push(route(obstacles, cause, effect)) }
    }
  }

  threads
}

// A thread that ran under another bead would seem to be tied to it, so this bows it out of the way.
fn route(beads: [Point], cause: Int, effect: Int) -> Thread {
  (from, to) = (beads[cause], beads[effect])
  sideways = Point { x: from.y - to.y, y: to.x - from.x }
  candidates =
    bows.map(bow => Thread { cause, effect, from, control: (from + to) * 0.5 + sideways * bow, to })
  candidates.min_by(thread => thread.crowding(beads)) else panic("there's always a bow to try")
}

// How much nearer than is wanted it comes to any bead but its own two.
fn Thread.crowding(self, beads: [Point]) -> Int {
  var nearest = wanted_clearance
  for step in 1..samples {
    point = @point_at(F64(step) / F64(samples))
    for id, bead in beads {
      if id != @cause and id != @effect { nearest = min(nearest, point.distance_to(bead)) }
    }
  }

  (wanted_clearance - nearest).to_int_clamped()
}

fn Thread.point_at(self, share: F64) -> Point {
  rest = 1.0 - share
  @from * (rest * rest) + @control * (2.0 * rest * share) + @to * (share * share)
}

pub fn Thread.path(self) -> Text { "M{@from.text()}Q{@control.text()} {@to.text()}" }

// The transform that puts an arrowhead on the thread, a little short of the effect's bead.
pub fn Thread.arrow(self) -> Text {
  share = max(0.5, 1.0 - 36.0 / @from.distance_to(@to))
  tip = @point_at(share)
  heading = @point_at(share + 0.01) - tip
  "translate({tip.text()}) rotate({heading.y.atan2(heading.x).to_degrees().to_fixed(0)})"
}
