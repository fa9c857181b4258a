test "it passes each place in turn, and swings back" {
  var wand = Wand(3, 1000), passed = List<Int>()
  for _ in 0..8 {
    passed.push(wand.place())
    wand.swing(1000, false)
  }

  expect passed == [0, 1, 2, 2, 1, 0, 0, 1]
}

test "at the very end of its swing it still points at the last place" {
  var wand = Wand(3, 1000)
  wand.swing(2500, false)
  expect wand.position() == 3.0 and wand.place() == 2
}

test "it slows while it's held, but doesn't stop" {
  var wand = Wand(3, 1000)
  wand.swing(2000, true)
  expect wand.position().is_near(1.2, 0.001)
}
