test "a bend has to turn at least as far as the slope changes" {
  expect can_join(90, 0, 90) and can_join(90, 5, 5) and can_join(0.2, 0.1, 0.3)
  expect not can_join(89.999, 0, 90)
}

test "a bend can't turn further than back on itself" {
  expect can_join(180, 0, 0) and can_join(180, 90, -90) and can_join(120, 30, 30)
  expect not can_join(120.001, 30, 30) and not can_join(1, 90, 90)
}

test "a bend at the foot of a riser is met from above on the way back" {
  foot = Shape.bend(Bend { angle: 90, radius: 1.0, entry: 0, exit: 90 })
  expect foot.facing(:backward) == :bend(Bend { angle: 90, radius: 1.0, entry: -90, exit: 0 })
}

test "turning a shape around twice changes nothing" (shape: Shape) {
  expect shape.facing(:backward).facing(:backward) == shape
}
