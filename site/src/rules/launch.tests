import ./vector { at }

test "aiming at a point sets the angle by its bearing, and the throw by its distance" {
  (offset, aim, throw) = each(
    (at(0.0, -180.0), 0, 5),
    (at(100.0, -100.0), 45, 4),
    (at(-400.0, -600.0), -34, 10),
    (at(-20.0, 30.0), -85, 1),
  )

  expect Launch { tip: :cork }.aimed_at(doorstep + offset) == Launch { tip: :cork, aim, throw }
}

test "any launch gives an upright top that's heading into the house" (launch: Launch) {
  top = launch.top()
  expect top.is_upright() and top.velocity.y < 0
  expect (top.velocity.x > 0) == (launch.aim > 0)
}

// Top.new panics at too hard a throw, and it isn't proved that a launch never asks for one.
test "every aim and throw gives a top, at the speed of that throw" {
  for aim in -widest_aim..=widest_aim {
    for throw in 1..=hardest_throw {
      speed = Launch { aim, throw }.top().velocity.vector().length()
      expect speed.is_near(F64(120 + 40 * throw), 0.01)
    }
  }
}
