import ./samples { tea_time }

const shelf: List<Thing> = [:teapot, :boots, :cozy]

test "a room is accepted with a plan that works" {
  expect Room.of(shelf, tea_time(), [:cozy]) is not none
}

test "a plan may not leave an accident, cost the shoelaces or need a thing that isn't there" {
  expect Room.of(shelf, tea_time(), [:boots]) is none
  expect Room.of(shelf, tea_time(), [:cozy, :cozy, :cozy]) is none
  expect Room.of([:teapot, :boots], tea_time(), [:cozy]) is none
}
