test "sparks last a third of a second, and points a second and a half" {
  sparks = Effect { event: :kick(at(0.0, 0.0), at(90.0, 0.0)), tick: 1000 }
  points = Effect { event: :pin_fell(at(0.0, 0.0), 25), tick: 1000 }
  expect not sparks.has_faded(1039) and sparks.has_faded(1040)
  expect not points.has_faded(1179) and points.has_faded(1180)
}
