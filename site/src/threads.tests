import ./dealer
import ./things { Thing }
import ./views/beads { Sort, sort_of }

const row = [Point { x: 0.0, y: 0.0 }, Point { x: 100.0, y: 0.0 }, Point { x: 200.0, y: 0.0 }]

test "a thread runs straight when nothing is in the way, and points at the effect" {
  expect route(row, 0, 1).path() == "M0.0 0.0Q50.0 0.0 100.0 0.0"
  expect route(row, 0, 1).arrow() == "translate(64.0 0.0) rotate(0)"
  expect route(row, 2, 1).arrow() == "translate(136.0 0.0) rotate(180)"
}

test "a thread bows just enough to clear a bead" {
  expect route(row, 0, 2).point_at(0.5).text() == "100.0 28.0"
}

// How far each shape reaches, with its outline, worked out from the drawings in views/.
table reach_of(sort: Sort) -> F64 {
  :making   => 10.0
  :mischief => 15.0
  :precious => 17.1
  :accident => 19.4
}

const thread_reach = 2.25

fn read_point(text: Str) -> Point {
  [x, y] = text.split(' ').list().filter_map(word => word.to_float()) else panic("it's two numbers")
  Point { x, y }
}

// Points along each unbroken stretch of a thread, read back from the path that the page draws.
fn strokes(thread: Thread) -> List<List<Point>> {
  thread.path().split('M').list()[1..].map(stretch => {
    numbers = stretch.replace("Q", " ")
    [a, b, c] = numbers.split(' ').list().chunks(2).map(pair => read_point(pair.join(" ")))
      else panic("it's a quadratic curve")
    List.filled_by(201, step => {
      t = F64(step) / 200.0
      a + (b - a) * (2.0 * t) + (a - b * 2.0 + c) * (t * t)
    })
  })
}

// The beads, apart from the thread's own, that have less than a unit of dark between them and
// something that reaches this far from one of these points.
fn touched(room: Room, thread: Thread, points: [Point], reach: F64) -> List<Text> {
  var found = List<Text>()
  for id, middle in layout.beads(room) {
    if id == thread.cause or id == thread.effect { continue }
    event = room.start.events[id]
    needed = reach_of(sort_of(event)) + reach + 1.0
    if points.any(point => point.distance_to(middle) < needed) { found.push(event.text) }
  }

  found
}

test "a thread doesn't touch the moth's heart or the owl's accident in passing" {
  (number, cause, owner) =
    each((10, "Left untrimmed", Thing.frog), (4, "Wool spun into yarn", Thing.knitting))
  room = dealer.deal(:sunday, number)
  past = room.start.events
  all = threads_of(room)
  thread =
    try all.first_where(it => past[it.cause].text == cause and past[it.effect].thing == owner)
  for stroke in strokes(thread) { expect touched(room, thread, stroke, thread_reach) == [] }
}
