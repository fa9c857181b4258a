import ./samples { dormouse, glazed, laced, sewn, smashed, spun, tea_time }

const shelf: List<Thing> = [:teapot, :boots, :cozy]

test "a room is accepted with a plan that works" {
  expect Room.of(shelf, tea_time(), [:cozy]) is not none
}

test "a plan may not leave an accident, cost the shoelaces or need a thing that isn't there" {
  expect Room.of(shelf, tea_time(), [:boots]) is none
  expect Room.of(shelf, tea_time(), [:cozy, :cozy, :cozy]) is none
  expect Room.of([:teapot, :boots], tea_time(), [:cozy]) is none
}

fn room_with(take past: List<Event>, plan: [Thing] = [:cozy]) -> Room? {
  Room.of(shelf, Timeline.of(past) else panic("the causes are the sample's"), plan)
}

test "a room with no events is refused, and so is one that's been rewound already" {
  expect room_with([], plan: []) is none
  expect Room.of(shelf, tea_time().after([:boots]), [:cozy]) is none
}

test "it's the teapot that has to be smashed" {
  var past = copy tea_time().events
  expect room_with(past) is not none
  past[smashed].kind = :accident(:sooty)
  expect room_with(past) is none
  past[smashed] = Event { ..past[smashed], thing: :boots, kind: :accident(:smashed) }
  expect room_with(past) is none
}

test "a room with nothing precious is refused" {
  expect room_with(tea_time().events.map(event => Event { ..event, heart: none })) is none
}

test "the shelves hold each thing that has a history, once, and nothing else" {
  expect Room.of([:teapot, :cozy], tea_time(), [:cozy]) is none
  expect Room.of(shelf + [:boots], tea_time(), [:cozy]) is none
  expect Room.of(shelf + [:cat], tea_time(), [:cozy]) is none
  expect Room.of(shelf, tea_time(), [:cat, :cozy]) is none
}

test "a plan may not unmake the teapot, even if that wasn't marked as precious" {
  var past = copy tea_time().events
  for id in [glazed, dormouse] { past[id].heart = none }
  expect room_with(past, plan: [:cozy, :teapot]) is not none
  expect room_with(past, plan: [:cozy, :teapot, :teapot]) is none
}

test "each step in making the knitting or the supper has to lead to a heart of its own" {
  thing = each(Thing.knitting, Thing.supper)
  (id, is_accepted) = each((8, false), (9, true), (10, false))
  var past = tea_time().events + [
    Event { thing, kind: :making },
    Event { thing, kind: :making, causes: [8] },
    Event { thing: :boots, kind: :keepsake, causes: [9] },
  ]
  past[id].heart = "it"
  start = Timeline.of(past) else panic("each cause is an earlier id")
  expect (Room.of(shelf + [thing], start, [:cozy]) is not none) == is_accepted
}

test "a favorite has to be in the room, and each step in its making has to lead to its own heart" {
  expect Room.of(shelf, tea_time(), [:cozy], favorite: :cat) is none
  (id, is_accepted) = each((spun, false), (sewn, true), (laced, false))
  var past = copy tea_time().events
  past[id].heart = "it"
  start = Timeline.of(past) else panic("the causes are the sample's")
  expect (Room.of(shelf, start, [:cozy], favorite: :cozy) is not none) == is_accepted
}
