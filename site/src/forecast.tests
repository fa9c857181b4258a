import ./samples { dormouse, sewn, smashed, spun, tea_time }

test "reaching a buried accident costs what lies on top of it" {
  outcome = rewinding_to(tea_time(), smashed)
  expect outcome.rewinds == 2 and outcome.undone == [dormouse, smashed]
  expect outcome.summary() == "2 events, mending 1 accident and losing the dormouse"
}

test "what's already undone isn't counted again" {
  outcome = rewinding_to(tea_time().after([:cozy]), spun)
  expect outcome.rewinds == 2
  expect outcome.summary() == "3 events, mending nothing and losing the shoelaces"
}

test "the last rewind is told apart from those before it" {
  expect last_rewind(tea_time(), []) is none
  expect last_rewind(tea_time(), [:cozy, :cozy])?.undone == [sewn]
}
