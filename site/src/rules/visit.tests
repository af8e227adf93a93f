import ./house { Room, Spot, depth, width }
import ./houses { House }
import ./launch { Launch }
import ./top { Spin }
import ./vector { at }

const far_corner = at(60.0, 60.0)

// One room that fills the board.
fn barn(spots: List<Spot>, basket: Vector = far_corner) -> Plan {
  room = Room { name: "Barn", left: 0.0, back: 0.0, right: width, front: depth, flooring: :oak }
  Plan { rooms: [room], doors: [], furniture: [], spots, basket }
}

fn launched(launch: Launch) -> Visit { Visit(Leg { launch }) }

fn play(plan: Plan, launch: Launch, ticks: Int) -> (Visit, List<Event>) {
  walls = plan.obstacles()
  var visit = launched(launch), rack = Rack(plan.spots), events = List<Event>()
  while visit.ticks < ticks and not visit.is_over() {
    events.append(visit.step(plan, walls, edit rack, visit.ticks))
  }

  (visit, events)
}

const straight_ahead = Launch { tip: :needle, aim: 0, throw: 8 }

test "a pin in the top's way falls and counts, and one beside it doesn't" {
  plan = barn([
    Spot { position: at(400.0, 540.0), value: -10 },
    Spot { position: at(340.0, 540.0), value: 25 },
  ])

  (visit, events) = play(plan, straight_ahead, 100)
  expect visit.fallen == [-10] and visit.points() == -10
  expect events == [:pin_fell(at(400.0, 540.0), -10)]
}

test "a pin falls if the rim just reaches it, from any side, and not if it just misses" {
  (gap, fallen) = each((28.9, 1), (29.1, 0))
  center = launched(straight_ahead).rolled().position
  for degrees in 0..360 by 15 {
    position = center + from_angle(F64(degrees).to_radians()) * gap
    (visit, _) = play(barn([Spot { position, value: 5 }]), straight_ahead, 1)
    expect visit.fallen.size == fallen
  }
}

test "a skidding pin knocks down another before the top gets there" {
  plan = barn([
    Spot { position: at(400.0, 590.0), value: 5 },
    Spot { position: at(398.0, 500.0), value: 50 },
  ])

  (visit, _) = play(plan, straight_ahead, 30)
  expect visit.fallen == [5, 50]
  expect visit.position.y > 500.0 + 29.0
}

test "bumping the basket wakes the chinchilla, which costs 50 just once in a visit" {
  (visit, events) = play(barn([], basket: at(400.0, 520.0)), Launch { tip: :cork }, 7200)
  expect events.count(
    event => event is :kick(point, _) and point.distance_to(at(400.0, 520.0)) < 41.0
  ) > 1
  expect events.count(event => event == :chinchilla_woke) == 1
  expect visit.points() == -50
}

test "a near miss leaves her asleep" {
  (visit, _) = play(barn([], basket: at(335.0, 560.0)), straight_ahead, 100)
  expect not visit.woke_chinchilla
}

test "a pin that skids into the basket wakes her too" {
  plan = barn([Spot { position: at(400.0, 590.0), value: 5 }], basket: at(400.0, 460.0))
  (visit, _) = play(plan, straight_ahead, 35)
  expect visit.position.y > 460.0 + 60.0
  expect visit.points() == -45
}

// Whether she hears a pin that sets off at `speed` from `gap` millimeters in front of her basket.
// The top stays far away.
fn hears_pin(gap: F64, speed: F64) -> Bool {
  basket = at(200.0, 200.0)
  plan = barn([Spot { position: basket + at(0.0, 55.0 + gap), value: 5 }], basket)
  walls = plan.obstacles()
  var rack = Rack(plan.spots), visit = launched(straight_ahead)
  _ = rack.knock(0, at(0.0, -speed), 0)
  for tick in 0..12 { _ = visit.step(plan, walls, edit rack, tick) }
  visit.woke_chinchilla
}

// The basket gives back half of a pin's speed, so most of these leave it at a harmless one.
test "a pin wakes her by the speed that it arrives at, at whatever point in a tick that is" {
  for speed in 60..130 by 5 {
    for hundredths in 1..120 { expect hears_pin(F64(hundredths) / 100.0, F64(speed)) }
  }
}

test "a pin that only drifts against the basket leaves her asleep" {
  expect not hears_pin(0.2, 48.0)
  expect hears_pin(0.2, 49.0)
}

test "a pin that lies against something harms it only by setting off toward it" {
  (middle, elsewhere) = (at(200.0, 200.0), at(600.0, 200.0))
  (target, basket, reach, points) =
    each((middle, elsewhere, 24.0, 25), (elsewhere, middle, 55.0, -50))
  for bearing in 0..360 by 30 {
    for turn in 5..360 by 10 {
      start = middle - from_angle(F64(bearing).to_radians()) * reach
      plan =
        barn([Spot { position: start, value: 5 }, Spot { position: target, value: 25 }], basket)
      var rack = Rack(plan.spots), visit = launched(straight_ahead)
      _ = rack.knock(0, from_angle(F64(bearing + turn).to_radians()) * 60.0, 0)
      for tick in 0..3 { _ = visit.step(plan, plan.obstacles(), edit rack, tick) }
      expect visit.points() == (if turn < 90 or turn > 270 { points } else { 0 })
    }
  }
}

test "a later top sweeps a halted pin aside, and answers for what that topples or wakes" {
  (basket, points) = each((far_corner, 50), (at(400.0, 450.0), 0))
  plan = barn(
    [Spot { position: at(400.0, 590.0), value: 5 }, Spot { position: at(398.0, 520.0), value: 50 }],
    basket,
  )

  var rack = Rack(plan.spots), visit = launched(straight_ahead)
  _ = rack.knock(0, at(300.0, 0.0), 0)
  rack.halt()
  for tick in 0..23 { _ = visit.step(plan, plan.obstacles(), edit rack, tick) }

  // The top itself hasn't yet reached the second pin, or the basket behind it.
  expect visit.position.y > 520.0 + 29.0
  expect visit.fallen == [50] and visit.points() == points
}

test "a pin that the top sweeps away from her basket leaves her asleep" {
  // The top clears the basket by a millimeter, and finds the pin lying against it just ahead.
  center = launched(straight_ahead).rolled().position
  plan =
    barn([Spot { position: center + at(14.0, -28.5), value: 5 }], basket: center + at(61.0, 0.0))
  var rack = Rack(plan.spots), visit = launched(straight_ahead)
  _ = rack.knock(0, Vector {}, 0)
  for tick in 0..20 { _ = visit.step(plan, plan.obstacles(), edit rack, tick) }
  expect rack.pins[0].position().distance_to(plan.basket) > 65.0
  expect not visit.woke_chinchilla
}

test "a cork top crawls along a wall, keeping it on the side that it spins toward" {
  (spin, aim, way) = each((Spin.clockwise, 85, 1.0), (Spin.counterclockwise, -85, -1.0))

  // The basket is out of its way, and it stops short of the far corner.
  (_, events) = play(barn([], basket: at(400.0, 100.0)), Launch { tip: :cork, spin, aim }, 340)
  side = 400.0 + way * 394.0
  touches = events.filter_map(event => match event {
    :kick(point, _) if point.x == side => some(point.y)
    else => none
  })

  expect touches.size >= 3 and touches == touches.sorted().reversed()
}

// The way out of a wall from `center`, and how far the rim is inside it. This is worked out afresh,
// with none of the game's own geometry.
fn overlap(wall: Wall, center: Vector) -> (Vector, F64) {
  // Every wall runs along one of the axes.
  away = center - at(
    center.x.clamp(min(wall.from.x, wall.to.x), max(wall.from.x, wall.to.x)),
    center.y.clamp(min(wall.from.y, wall.to.y), max(wall.from.y, wall.to.y)),
  )

  distance = (away.x * away.x + away.y * away.y).sqrt()
  (away / distance, wall.radius + 20.0 - distance)
}

// Follows a top from where it `rolled` to, through the walls that it's in, and expects it to come
// away as `visit` did. Only each kick's strength is taken from the events. `was_clear` says that it
// touched no wall in the tick before.
fn expect_kicks(walls: [Wall], was_clear: Bool, rolled: Visit, visit: Visit, events: [Event]) {
  kicks = events.filter_map(event => if event is :kick(_, push) { some(push) } else { none })
  var center = rolled.position, velocity = rolled.top.velocity.vector(), brushes = 0
  for contact in 0..2 {
    deepest = walls.max_by(wall => overlap(wall, center).1) else panic("a house has walls")
    (outward, inside) = overlap(deepest, center)
    if inside <= 1e-6 { break }
    center += outward * inside
    approach = -velocity.dot(outward)

    // A brush always begins with a kick. After that, the top has to press in to get another.
    if contact > 0 or not was_clear {
      // The game rounds the way that a wall faces, so this is too near to call.
      if approach.abs() < 1.0 { return }
      if approach < 0.0 { continue }
    }

    if rolled.is_over() { continue }

    // In a corner, the first kick may take the last of the spin.
    if brushes == 1 and kicks.size == 1 and visit.is_over() { continue }

    // A clockwise wheel rolls to the right along a wall that faces up the screen.
    rolls =
      at(-outward.y, outward.x) * (if visit.leg.launch.spin == :clockwise { 1.0 } else { -1.0 })
    kick = kicks.get(brushes) else panic("a wall gave no kick")
    expect kick.dot(rolls) > 0.99
    velocity += outward * (max(approach, 0.0) * F64(100 + visit.top.tip.bounce) / 100.0)
      + rolls * kick.length()
    brushes += 1
  }

  expect kicks.size == brushes and visit.position.distance_to(center) < 1e-6
  expect (visit.top.spin_energy < rolled.top.spin_energy) == (brushes > 0)
  if not events.any(event => event is :pin_fell(_, _)) {
    expect visit.top.velocity.vector().distance_to(velocity) <= 2.0 * F64(brushes)
  }
}

test "in a real house, each wall that the top runs into bounces it, and kicks it the way it spins" (
  house: House,
  launch: Launch,
) {
  set_time_limit(120s)
  expect_every_kick(house, launch)
}

test "a kick that brings the rim down in a corner is the last" {
  expect_every_kick(:cottage, Launch { tip: :cork, spin: :counterclockwise, aim: -14 })
  expect_every_kick(:townhouse, Launch { aim: 28, throw: 7 })
}

test "a top that clips the doorpost of the music room is kicked" {
  plan = House.townhouse.plan()
  (visit, events) = play(plan, Launch { tip: :needle, aim: -46, throw: 9 }, 3424)
  post = at(500.0, 298.0)
  expect visit.position.distance_to(post).is_near(26.0, 1e-6)
  expect events.last() is some(:kick(point, _)) and point.distance_to(post) < 6.1
}

test "a top that touches something round is kicked and pays, at whatever point in a tick that is" {
  launch = Launch { ..straight_ahead, spin: each(Spin.all) }
  side = each(-1.0, 1.0)
  passing = play(barn([]), launch, 3).0.position
  (alone, _) = play(barn([]), launch, 6)
  var touches = 0
  for hundredths in 1..=30 {
    for tenths in 0..40 {
      basket = passing + at(side * (60.0 - F64(hundredths) / 100.0), F64(tenths) / 10.0)
      (visit, events) = play(barn([], basket), launch, 6)
      if visit.position == alone.position { continue }
      touches += 1
      expect events.any(event => event is :kick(_, _))
      expect visit.top.spin_energy < alone.top.spin_energy
    }
  }

  expect touches > 600
}

fn expect_every_kick(house: House, launch: Launch) {
  plan = house.plan()
  walls = plan.obstacles()
  var visit = launched(launch), rack = Rack(plan.spots), was_clear = true
  while not visit.is_over() {
    rolled = visit.rolled()
    events = visit.step(plan, walls, edit rack, visit.ticks)
    expect_kicks(walls, was_clear, rolled, visit, events)
    was_clear = walls.all(wall => overlap(wall, rolled.position).1 <= 1e-6)
  }
}

test "the trail runs unbroken from the doorstep to where the tip stops" {
  (visit, events) = play(barn([]), Launch {}, 7200)
  expect visit.trail.first() == doorstep and visit.trail.last() == visit.tip_position()
  expect every i in 1..visit.trail.size { visit.trail[i].distance_to(visit.trail[i - 1]) < 15.0 }
  expect events.last() == :rim_down and events.count(event => event == :rim_down) == 1
}

// About how far a path swings from its general course, at six times from its start to its end. A
// wobble takes from 1.2 seconds down to 0.8, so points 0.45 apart are on about opposite sides of
// it. These weights add up that back and forth, and cancel any gentle curve.
fn swings(path: [Vector], spacing: Int) -> List<F64> {
  spare = path.size - 1 - 4 * spacing
  List.filled_by(6, sample => {
    var total = Vector {}
    for i, weight in [1.0, -4.0, 6.0, -4.0, 1.0] {
      total += path[spare * sample / 5 + i * spacing] * weight
    }

    total.length() / 16.0
  })
}

test "on an open floor, the top's path and its trail wobble ever more widely" (launch: Launch) {
  plan = barn([], basket: at(1e6, 1e6))
  var visit = launched(launch), rack = Rack([]), path: List<Vector> = [doorstep]
  while not visit.is_over() {
    _ = visit.step(plan, [], edit rack, visit.ticks)
    path.push(visit.position)
  }

  // In millimeters. The tip swings less than the middle, and marks the trail every other tick.
  for (widths, widest) in [(swings(path, 54), 17.0), (swings(visit.trail, 27), 10.0)] {
    expect every i in 1..widths.size { widths[i] > widths[i - 1] }
    expect widths[0] < 2.0 and widths[5] > widest
  }
}

test "at the angle where the turn ends, the rim is just on the floor" {
  (visit, _) = play(barn([]), Launch {}, 7200)
  clearance = F64(rim_height) * visit.tilt().cos() - F64(rim_radius) * visit.tilt().sin()
  expect clearance.abs() < 1e-9
}
