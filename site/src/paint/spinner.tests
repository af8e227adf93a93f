import ../rules/game { Game }
import ../rules/samples { played }
import ../rules/top { Spin }

test "a top is drawn turning the way that it spins, on the doorstep and on its way" {
  (spin, is_clockwise) = each((Spin.clockwise, true), (Spin.counterclockwise, false))
  launch = Launch { spin }
  var game = Game(:cottage)
  game.launch(launch)
  for _ in 0..10 { _ = game.step() }

  // A canvas's angles grow clockwise.
  expect (Pose.ready(launch, 10).turn > 0.0) == is_clockwise
  expect (Pose.during(game.visits[0], 10).turn > 0.0) == is_clockwise
}

test "as a turn ends, the top is drawn with its tip on the trail and its rim on the floor" {
  game = played(:cottage, [Launch {}])
  visit = game.visits[0]
  pose = Pose.during(visit, game.clock)
  expect pose.on_axis(0.0).distance_to(project(visit.trail[visit.trail.size - 1])) < 1e-9
  expect pose.tilt.tan().is_near(15.0 / 20.0, 1e-9)
}
