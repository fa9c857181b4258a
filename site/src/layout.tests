import ./dealer
import ./evenings { Evening }

test "the middle one of five things stands straight above the hand" {
  expect thing_at(2, 5).text() == "500.0 90.0"
  expect thing_at(0, 5).x < thing_at(1, 5).x < 500.0
}

test "no two beads overlap" {
  points = beads(dealer.deal(each(Evening.all), each(1..4)))
  for at, point in points {
    expect points[..at].all(other => point.distance_to(other) >= 36.0)
  }
}
