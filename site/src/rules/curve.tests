test "a line fills every point between its ends, whichever way it's drawn" {
  (left, right) = (Spot { point: 2, level: 10 }, Spot { point: 5, level: 70 })
  var forward = Curve.flat(1), backward = Curve.flat(1)
  forward.draw(left, right)
  backward.draw(right, left)
  expect forward.levels[..7] == [1, 1, 10, 30, 50, 70, 1]
  expect backward == forward
}

test "a line ends where the pointer is" (from: Spot, to: Spot) {
  var curve = Curve.flat(50)
  curve.draw(from, to)
  expect curve.levels[to.point] == to.level
}

test "a nudge stops at the edges of the chart" {
  var curve = Curve.flat(50)
  curve.nudge(0, 1, 80)
  curve.nudge(1, 3, -80)
  expect curve.levels[..4] == [100, 1, 1, 50]
}

test "of two equal plateaus, the summit is the start of the second" {
  var curve = Curve.flat(50)
  expect curve.summit() == 0
  curve.nudge(20, 40, 30)
  curve.nudge(100, 120, 30)
  expect curve.summit() == 100
}
