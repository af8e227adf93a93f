import ./vector { at }

fn thrown(x: F64, y: F64, spin: Spin, tip: Tip = :bead) -> Top {
  Top(tip, spin, Velocity.from_vector(at(x, y)))
}

// A wheel that turns clockwise rolls right along the ground, up a wall on its right, and so on.
test "a head-on top is kicked the way that a wheel would roll, on each of a room's walls" {
  (toward, rolls) = each(
    (at(0.0, 1.0), at(1.0, 0.0)),
    (at(1.0, 0.0), at(0.0, -1.0)),
    (at(0.0, -1.0), at(-1.0, 0.0)),
    (at(-1.0, 0.0), at(0.0, 1.0)),
  )
  (spin, way) = each((Spin.clockwise, 1.0), (Spin.counterclockwise, -1.0))

  var top = thrown(toward.x * 200.0, toward.y * 200.0, spin)
  kick = top.brush_wall(Normal.facing(toward * -1.0))
  expect kick > 100
  expect top.velocity.vector() == rolls * (way * F64(kick)) - toward * 148.0
}

test "a top that already outruns its rim is still kicked forward, and still pays" {
  var top = thrown(900.0, 10.0, :clockwise)
  before = top
  expect top.brush_wall(Normal { x: 0, y: -1000 }) == 1
  expect top.velocity.x == 901_000 and top.spin_energy < before.spin_energy
}

test "a top that skims a wall against its spin is slowed" {
  var top = thrown(-400.0, 10.0, :clockwise)
  _ = top.brush_wall(Normal { x: 0, y: -1000 })
  expect -200_000 < top.velocity.x < 0
}

// At full spin the rim goes at 450 mm a second, and with a sixteenth of that energy, at 225.
test "a kick makes up the tip's share of what the top lacks of its rim's speed" {
  (tip, energy, sliding, kick) = each(
    (Tip.needle, full_energy - 1_000_000_000, 0, 116),
    (Tip.bead, full_energy / 16, 0, 90),
    (Tip.cork, full_energy / 16, 125, 50),
    (Tip.cork, full_energy / 16, -175, 200),
  )

  velocity = Velocity { x: sliding * 1000, y: 10_000 }
  var top = Top { tip, spin: :clockwise, velocity, spin_energy: energy }
  expect top.brush_wall(Normal { x: 0, y: -1000 }) == kick
  expect top.velocity.x == (sliding + kick) * 1000
}

test "cork kicks hardest, and a needle most gently" {
  kicks = Tip.all.map(tip => {
    var top = thrown(0.0, 200.0, :clockwise, tip: tip)
    top.brush_wall(Normal { x: 0, y: -1000 })
  })

  expect kicks[0] < kicks[1] < kicks[2]
}

test "a harder throw leaves less spin" {
  expect thrown(0.0, 0.0, :clockwise).stamina() == 1000

  // 16 × 500,000² is a fifth of the string's energy, and a twentieth can't be used: 75 / 95.
  expect thrown(0.0, -500.0, :clockwise).stamina() == 790
}

test "left alone, a top leans further and further until its rim is down" (tip: Tip) {
  var top = thrown(0.0, 0.0, :clockwise, tip: tip)
  expect top.lean() < 50
  while top.is_upright() {
    lean = top.lean()
    top.walk(Velocity {})
    expect top.lean() >= lean
  }

  // A rim that's 20 mm out and 15 mm up meets the floor at a slope of three in four.
  expect top.lean() == 750 and top.stamina() == 0
}

test "the floor can't give a top a speed that its spin couldn't pay for" {
  var top = thrown(0.0, 100.0, :clockwise)
  top.walk(Velocity { x: 5_000_000 })
  expect top.velocity == Velocity { y: 100_000 }
}

test "a pin takes a third of the top's speed toward it" {
  var top = thrown(60.0, 300.0, :clockwise)
  top.glance(Normal { x: 0, y: -1000 })
  expect top.velocity.vector() == at(60.0, 200.0)
}
