// The threads that run from an event to the events of other things that depended on it.
import ./layout { Point }
import ./room { Room }
import ./sorts { Sort }

// How far a thread may bow to either side, as a share of its length. The straighter come first.
const bows = [0.0, 0.12, -0.12, 0.2, -0.2, 0.28, -0.28, 0.36, -0.36, 0.45, -0.45, 0.56, -0.56]

// Where along its length a bow may be fullest, if an even one can't get through.
const leans = [0.5, 0.4, 0.6, 0.3, 0.7, 0.2, 0.8, 0.1, 0.9, 0.0, 1.0]

// These are measured from a bead's rim. The last two leave some dark beside the thickest thread,
// and beside an arrowhead.
const wanted_clearance = 12.0
const least_clearance = 5.0
const arrow_clearance = 11.0

// A break this near to one of its ends would hide which bead a thread is tied to.
const end_length = 45.0

// How far apart the points are at which a thread is measured, to choose its bow and to draw it.
const rough_stride = 8.0
const fine_stride = 2.0

// Something for a thread to keep clear of.
data Disc { middle: Point, radius: F64 }

// Threads go round the apprentice's hands, arms and robe where they can, as they do round beads.
const apprentice: List<Disc> = [
  Disc { middle: layout.hand, radius: 15.0 },
  Disc { middle: layout.hand + Point { x: 0.0, y: 45.0 }, radius: 50.0 },
  Disc { middle: layout.hand + Point { x: 0.0, y: 90.0 }, radius: 50.0 },
]

// A quadratic curve. A place on it is a share of the way along, from 0 to 1.
data Curve { from: Point, control: Point, to: Point }

// `pieces` are the parts of the curve that are drawn, and `arrow_at` is the place of its arrowhead.
pub type Thread {
  pub readonly cause: Int,
  pub readonly effect: Int,
  curve: Curve,
  pieces: List<Curve>,
  arrow_at: F64,
}

pub fn threads_of(room: Room) -> List<Thread> {
  past = room.start.events
  middles = layout.beads(room)
  beads =
    List.filled_by(past.size, id => Disc { middle: middles[id], radius: Sort.of(past[id]).radius })

  var threads = List<Thread>()
  for effect, event in past {
    for cause in event.causes {
      if past[cause].thing != event.thing { threads.push(route(beads, cause, effect)) }
    }
  }

  threads
}

// A thread that touched another bead would seem to be tied to it. So it bows out of the way, and
// where that isn't enough, it breaks off on either side.
fn route(beads: [Disc], cause: Int, effect: Int) -> Thread {
  (from, to) = (beads[cause].middle, beads[effect].middle)
  others = beads.filter(bead => bead.middle != from and bead.middle != to)
  obstacles = others + apprentice
  var curve = best_curve(from, to, [0.5], obstacles)
  if curve.clear_pieces(others).size > 1 { curve = best_curve(from, to, leans, obstacles) }
  Thread {
    cause,
    effect,
    curve,
    pieces: curve.clear_pieces(others),
    arrow_at: curve.arrow_place(others),
  }
}

fn best_curve(from: Point, to: Point, tried_leans: [F64], obstacles: [Disc]) -> Curve {
  sideways = Point { x: from.y - to.y, y: to.x - from.x }
  candidates = tried_leans.flat_map(lean => bows.map(bow => Curve {
    from,
    control: from + (to - from) * lean + sideways * bow,
    to,
  }))

  candidates.min_by(curve => curve.crowding(obstacles)) else panic("there's always a bow to try")
}

// How far it is to the nearest rim, up to as far as is wanted.
fn clearance(point: Point, discs: [Disc]) -> F64 {
  var nearest = wanted_clearance
  for disc in discs {
    reach = disc.radius + nearest
    if (point.x - disc.middle.x).abs() < reach and (point.y - disc.middle.y).abs() < reach {
      nearest = min(nearest, point.distance_to(disc.middle) - disc.radius)
    }
  }

  nearest
}

// What's wrong with a curve, worst first: how much would be left out near its ends, how much would
// be in all, and how much nearer than is wanted it comes.
fn Curve.crowding(self, discs: [Disc]) -> (Int, Int, Int) {
  var nearest = wanted_clearance, left_out = 0, near_ends = 0
  for place in @places(rough_stride) {
    point = @point_at(place)
    space = clearance(point, discs)
    nearest = min(nearest, space)
    if space >= least_clearance { continue }
    left_out += 1
    if min(point.distance_to(@from), point.distance_to(@to)) < end_length { near_ends += 1 }
  }

  (near_ends, left_out, (wanted_clearance - nearest).to_int_clamped())
}

fn Curve.clear_pieces(self, beads: [Disc]) -> List<Curve> {
  var spans = List<(F64, F64)>(), was_clear = false
  for place in @places(fine_stride) {
    is_clear = clearance(@point_at(place), beads) >= least_clearance
    if is_clear and was_clear { spans[spans.size - 1].1 = place }
    if is_clear and not was_clear { spans.push((place, place)) }
    was_clear = is_clear
  }

  spans.map(((start, end)) => @between(start, end))
}

// A little short of the effect's bead, or as near to there as the other beads leave room for.
fn Curve.arrow_place(self, beads: [Disc]) -> F64 {
  usual = max(0.5, 1.0 - 36.0 / @from.distance_to(@to))
  tried = @places(fine_stride).map(share => share * usual)
  found = tried.last_where(place => clearance(@point_at(place), beads) >= arrow_clearance)
  found else panic("no other bead is that near to the cause's")
}

// Evenly spaced places from one end to the other.
fn Curve.places(self, stride: F64) -> List<F64> {
  steps = (@from.distance_to(@to) / stride).ceil()
  List.filled_by(steps.to_int_clamped() + 1, step => F64(step) / steps)
}

fn Curve.point_at(self, place: F64) -> Point { @blend(place, place) }

fn Curve.between(self, start: F64, end: F64) -> Curve {
  Curve { from: @point_at(start), control: @blend(start, end), to: @point_at(end) }
}

// Where the curve's tangents at two places meet.
fn Curve.blend(self, a: F64, b: F64) -> Point {
  @from * ((1.0 - a) * (1.0 - b)) + @control * (a + b - 2.0 * a * b) + @to * (a * b)
}

pub fn Thread.path(self) -> Text {
  @pieces.map(piece => "M{piece.from.text()}Q{piece.control.text()} {piece.to.text()}").join("")
}

// The transform that puts an arrowhead on the thread.
pub fn Thread.arrow(self) -> Text {
  tip = @curve.point_at(@arrow_at)
  heading = @curve.point_at(@arrow_at + 0.01) - tip
  "translate({tip.text()}) rotate({heading.y.atan2(heading.x).to_degrees().to_fixed(0)})"
}
