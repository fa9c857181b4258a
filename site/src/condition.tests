import ./samples { tea_time }

test "a thing shows only the events of its own that still stand" {
  start = tea_time()
  expect Condition.of(start, :teapot) == Condition { made: 1, harm: :smashed, has_keepsake: true }
  expect Condition.of(start, :cozy) == Condition { made: 2, is_restless: true }

  later = start.after([:cozy, :cozy])
  expect Condition.of(later, :teapot) == Condition { made: 1, has_keepsake: true }
  expect Condition.of(later, :cozy) == Condition { made: 1 }
}
