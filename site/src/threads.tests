import ./dealer
import ./evenings { Evening }
import ./favorite
import ./things { Thing }

const row =
  List.filled_by(3, n => Disc { middle: Point { x: 100.0 * F64(n), y: 0.0 }, radius: 15.0 })

test "a thread runs straight when nothing is in the way, and points at the effect" {
  expect route(row, 0, 1).path() == "M0.0 0.0Q50.0 0.0 100.0 0.0"
  expect route(row, 0, 1).arrow() == "translate(64.0 0.0) rotate(0)"
  expect route(row, 2, 1).arrow() == "translate(136.0 0.0) rotate(180)"
}

test "a thread bows just enough to clear a bead" {
  expect route(row, 0, 2).curve.point_at(0.5).text() == "100.0 28.0"
}

test "a thread breaks off on either side of a bead that it can't go round" {
  thread = route([row[0], Disc { ..row[1], radius: 60.0 }, row[2]], 0, 2)
  drawn = strokes(thread)
  expect drawn.size == 2
  for edge in [try drawn[0].last(), drawn[1][0]] {
    expect 65.0 <= edge.distance_to(row[1].middle) <= 67.0
  }
}

// How far each shape reaches, with its outline, worked out from the drawings in views/.
table reach_of(sort: Sort) -> F64 {
  :making   => 10.0
  :mischief => 15.0
  :flaw     => 15.8
  :precious => 17.1
  :accident => 19.4
}

const thread_reach = 2.25
const arrow_reach = 9.6

fn read_point(text: Str) -> Point {
  [x, y] = text.split(' ').list().filter_map(word => word.to_float()) else panic("it's two numbers")
  Point { x, y }
}

// Points along each unbroken stretch of a thread, read back from the path that the page draws.
fn strokes(thread: Thread) -> List<List<Point>> {
  thread.path().split('M').list()[1..].map(stretch => {
    numbers = stretch.replace("Q", " ")
    [a, b, c] = numbers.split(' ').list().chunks(2).map(pair => read_point(pair.join(" ")))
      else panic("it's a quadratic curve")
    List.filled_by(201, step => {
      t = F64(step) / 200.0
      a + (b - a) * (2.0 * t) + (a - b * 2.0 + c) * (t * t)
    })
  })
}

// The beads, apart from the thread's own, that have less than a unit of dark between them and
// something that reaches this far from one of these points.
fn touched(room: Room, thread: Thread, points: [Point], reach: F64) -> List<Text> {
  var found = List<Text>()
  for id, middle in layout.beads(room) {
    if id == thread.cause or id == thread.effect { continue }
    event = room.start.events[id]
    needed = reach_of(Sort.of(event)) + reach + 1.0
    if points.any(point => point.distance_to(middle) < needed) { found.push(event.text) }
  }

  found
}

test "a thread doesn't touch the moth's heart or the owl's accident in passing" {
  (number, cause, owner) =
    each((10, "Left untrimmed", Thing.frog), (4, "Wool spun into yarn", Thing.knitting))
  room = dealer.deal(:sunday, number)
  past = room.start.events
  all = threads_of(room)
  thread =
    try all.first_where(it => past[it.cause].text == cause and past[it.effect].thing == owner)
  for stroke in strokes(thread) { expect touched(room, thread, stroke, thread_reach) == [] }
}

// What would keep a player from following a thread to its own two beads, and to no others.
fn fault_in(room: Room, thread: Thread) -> Text? {
  drawn = strokes(thread)
  points = drawn.flat_map(stroke => stroke)
  if not touched(room, thread, points, thread_reach).is_empty() { return "touches another bead" }
  if not points.all(
    point => 0.0 < point.x < F64(layout.width) and 0.0 < point.y < F64(layout.height)
  ) {
    return "leaves the picture"
  }

  middles = layout.beads(room)
  for (id, stroke) in [
    (thread.cause, drawn[0]),
    (thread.effect, drawn[drawn.size - 1].reversed()),
  ] {
    rim = reach_of(Sort.of(room.start.events[id]))
    if stroke[0].distance_to(middles[id]) > 0.1 { return "misses its own bead" }
    if stroke.all(point => point.distance_to(middles[id]) < rim + 3.0) {
      return "hides under its own bead"
    }
  }

  // That's about the width of two beads.
  for at in 1..drawn.size {
    if drawn[at - 1].all(point => point.distance_to(drawn[at][0]) > 80.0) {
      return "breaks off for too long"
    }
  }

  arrow = read_point(thread.arrow().replace("translate(", "").cut(')').0)
  if not touched(room, thread, [arrow], arrow_reach).is_empty() {
    return "has its arrowhead on another bead"
  }

  if points.all(point => point.distance_to(arrow) > 4.0) { return "has a loose arrowhead" }
  if arrow.distance_to(middles[thread.cause]) < 20.0 { return "has a hidden arrowhead" }
  none
}

// A heart is bigger than the bead that it replaces, so each favorite moves the threads.
fn faults_in(evening: Evening, number: Int) -> List<Text> {
  dealt = dealer.deal(evening, number)
  favored = dealt.things.filter_map(thing => some(favorite.favor(dealt, thing)) catch _ { none })
  ([dealt] + favored).flat_map(
    room => threads_of(room).filter_map(
      thread => fault_in(room, thread).map(
        fault => "room {number}'s thread {thread.cause}-{thread.effect} {fault}, for {room.favorite?.name else "no favorite"}"
      )
    )
  )
}

test "every thread can be followed from end to end, and touches only its own two beads" {
  expect faults_in(each(Evening.all), each(1..=20)) == []
}
