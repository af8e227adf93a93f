// Whole games, watched a tick at a time, to see that whatever is touched answers as it should. The
// sizes are written out here, so that a slip in the game's own can't hide.
import ./game { Game }
import ./house { Plan }
import ./houses { House }
import ./launch { Launch }
import ./pins { Pin }
import ./vector { Vector }
import ./visit { Event, Visit }

const top_radius = 20.0
const basket_radius = 40.0
const standing_radius = 9.0
const lying_radius = 15.0

// A pin does harm above 45 mm a second, and loses 3.5 in a tick.
const harmful_speed = 48.5

// Something that a wall has pushed out of itself ends up no further off than this.
const hair = 1e-9

fn watch(house: House, launches: [Launch]) -> Game {
  plan = house.plan()
  var game = Game(house)
  for i, launch in launches {
    game.launch(launch)
    while game.phase() == :spinning {
      pins = copy game.rack.pins
      events = game.step()
      expect_top_heard(plan, game.visits[i], events)
      expect_pins_heard(plan, pins, game.visits[i])
      expect_touched_pins_down(pins, game.rack.pins, game.visits[i])
    }
  }

  game
}

fn expect_top_heard(plan: Plan, visit: Visit, events: [Event]) {
  is_against_basket = visit.position.distance_to(plan.basket) < basket_radius + top_radius + hair
  was_kicked_by_it = events.any(
    event => event is :kick(point, _) and point.distance_to(plan.basket) < basket_radius + hair
  )

  if is_against_basket or was_kicked_by_it { expect visit.woke_chinchilla }
}

// Whether a pin's speed will carry it into something round in the next tick, hard enough to matter.
fn is_about_to_hit(pin: Pin, center: Vector, radius: F64) -> Bool {
  :lying(fall) = pin.state else return false
  fall.velocity.length() > harmful_speed
    and fall.velocity.dot(center - fall.position) > 0.0
    and (fall.position + fall.velocity / 120.0).distance_to(center) < radius + lying_radius
}

fn expect_pins_heard(plan: Plan, before: [Pin], visit: Visit) {
  if before.any(pin => is_about_to_hit(pin, plan.basket, basket_radius)) {
    expect visit.woke_chinchilla
  }
}

fn expect_touched_pins_down(before: [Pin], after: [Pin], visit: Visit) {
  skidding = before.filter(pin => pin.state is :lying(fall) and fall.velocity != Vector {})
  for pin in after {
    if pin.is_down() { continue }
    place = pin.spot.position
    expect visit.position.distance_to(place) >= top_radius + standing_radius
    expect not skidding.any(other => is_about_to_hit(other, place, standing_radius))
  }
}

test "every pin that's touched falls, and every bump of the basket wakes the chinchilla" (
  house: House,
  launches: [Launch; 3],
) {
  set_time_limit(120s)
  _ = watch(house, launches)
}

test "a top that a wall pushes into the basket wakes her" {
  launch = each(
    Launch { tip: :cork, aim: 30, throw: 7 },
    Launch { tip: :cork, spin: :counterclockwise, aim: -73, throw: 5 },
  )

  expect watch(:cottage, [launch]).is_chinchilla_awake()
}

test "a pin that bounces slowly off the basket wakes her, since it came in fast" {
  launch = Launch { tip: :cork, spin: :counterclockwise, aim: -41, throw: 7 }
  expect watch(:manor, [launch]).is_chinchilla_awake()
}

// In each of these, a pin drifts up to another and stops, and the top then sweeps it away. The one
// that's spared is black in the manor, and worth 10 in the townhouse.
test "a pin that the top sweeps away from another leaves it standing" {
  expect watch(:manor, [Launch { aim: 65, throw: 6 }]).score() == 60
  launch = Launch { tip: :cork, spin: :counterclockwise, aim: -63, throw: 6 }
  expect watch(:townhouse, [launch]).score() == 20
}
