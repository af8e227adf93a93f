import ./vector { at }

fn row_of(values: [Int]) -> Rack {
  var spots = List<Spot>()
  for i, value in values {
    spots.push(Spot { position: at(100.0 + 60.0 * F64(i), 100.0), value })
  }

  Rack(spots)
}

test "a pin counts when it falls, and not when it's knocked again" {
  var rack = row_of([25, -10, 50])
  expect rack.knock(0, at(0.0, 100.0), 0) and rack.points == 25
  expect not rack.knock(0, at(0.0, 100.0), 1) and rack.points == 25
  expect rack.knock(1, at(0.0, 100.0), 2) and rack.points == 15
  expect not rack.knock(1, at(0.0, 100.0), 3) and rack.points == 15
}

test "a fallen pin skids to a stop" {
  var rack = row_of([5])
  _ = rack.knock(0, at(0.0, 210.0), 0)
  for _ in 0..120 { rack.skid([]) }

  // 210² / (2 × 420) is 52.5 mm.
  expect rack.pins[0].position().distance_to(at(100.0, 152.5)) < 1.5
  expect rack.pins[0].state is :lying(fall) and fall.velocity.length() == 0.0
}

test "a skidding pin bounces back off a wall" {
  var rack = row_of([5])
  _ = rack.knock(0, at(0.0, 600.0), 0)
  for _ in 0..240 {
    rack.skid([Wall { from: at(0.0, 150.0), to: at(200.0, 150.0) }])
    expect rack.pins[0].position().y <= 129.0
  }

  expect rack.pins[0].position().y < 100.0
}

test "a pin crashes into its neighbor only if it gets there with some speed" {
  (speed, crashes) = each((300.0, true), (178.0, false))
  var rack = row_of([5, 5]), has_crashed = false
  _ = rack.knock(0, at(speed, 0.0), 0)
  for _ in 0..120 {
    if rack.coming_crash(rack.pins[1]) is not none { has_crashed = true }
    rack.skid([])
  }

  expect rack.pins[0].position().x > 136.0
  expect has_crashed == crashes
}

test "a cleared pin keeps its points, and can't be knocked again" {
  var rack = row_of([25, -10, 50])
  for index in [0, 1] { _ = rack.knock(index, at(300.0, 0.0), 0) }
  rack.clear_away()
  expect rack.pins.map(pin => pin.state) == [:cleared, :cleared, :standing] and rack.points == 15

  cleared = copy rack
  expect not rack.knock(1, at(300.0, 0.0), 1) and rack == cleared
}
