const row = [Point { x: 0.0, y: 0.0 }, Point { x: 100.0, y: 0.0 }, Point { x: 200.0, y: 0.0 }]

test "a thread runs straight when nothing is in the way, and points at the effect" {
  expect route(row, 0, 1).path() == "M0.0 0.0Q50.0 0.0 100.0 0.0"
  expect route(row, 0, 1).arrow() == "translate(64.0 0.0) rotate(0)"
  expect route(row, 2, 1).arrow() == "translate(136.0 0.0) rotate(180)"
}

test "a thread bows just enough to clear a bead" {
  expect route(row, 0, 2).point_at(0.5).text() == "100.0 28.0"
}
