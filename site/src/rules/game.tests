import ./house { find_contact }
import ./top { rim_radius }

fn Game.play_out(edit self, launch: Launch) -> List<Event> {
  var events = List<Event>()
  @launch(launch)
  while @phase() == :spinning { events.append(@step()) }
  events
}

test "a game is three visits, and then takes no more" {
  var game = Game(:cottage)
  for _ in 0..3 {
    expect game.phase() == :aiming
    _ = game.play_out(Launch {})
  }

  expect game.phase() == :finished
  game.launch(Launch {})
  expect game.visits.size == 3
}

test "the score is the pins on the floor, less 50 for each waking" (
  house: House,
  launches: [Launch; 3],
) {
  var game = Game(house), events = List<Event>()
  for launch in launches { events.append(game.play_out(launch)) }

  wakings = events.count(event => event == :chinchilla_woke)
  down = game.rack.pins.filter(pin => pin.is_down())
  expect game.score() == down.sum(pin => pin.spot.value) - 50 * wakings
  for pin in game.rack.pins {
    announced = events.count(event => event == :pin_fell(pin.spot.position, pin.spot.value))
    expect announced == (if pin.is_down() { 1 } else { 0 })
  }
}

test "neither the top nor a pin ever gets into a wall" (house: House, launch: Launch) {
  expect_solid_walls(house, launch)
}

test "a pin that's swept into the gap behind the nursery's basket isn't squeezed into the wall" {
  expect_solid_walls(:townhouse, Launch { tip: :needle, spin: :clockwise, aim: -9, throw: 2 })
}

fn expect_solid_walls(house: House, launch: Launch) {
  var game = Game(house)
  game.launch(launch)
  while game.phase() == :spinning {
    before = game.visits[0].position
    _ = game.step()
    after = game.visits[0].position

    // Steps this short can't jump a wall.
    expect before.distance_to(after) < 10.0
    expect find_contact(game.walls, after, F64(rim_radius) - 3.0) is none
    for pin in game.rack.pins {
      if pin.is_down() { expect find_contact(game.walls, pin.position(), 5.0) is none }
    }
  }
}

test "in a real house, every kick goes the way that the rim is turning" (
  house: House,
  launch: Launch,
) {
  var game = Game(house)
  game.launch(launch)
  while game.phase() == :spinning {
    events = game.step()
    if events is [:kick(point, push)] {
      // The rim moves clockwise where it touches, and so drives the top the opposite way.
      rim_motion = (point - game.visits[0].position).turned_right()
      expect (push.dot(rim_motion) < 0.0) == (launch.spin == :clockwise)
    }
  }
}

test "the top follows the path that was foreseen" (house: House, launch: Launch) {
  var game = Game(house)
  _ = game.play_out(Launch {})
  path = game.foresee(launch, 200)
  _ = game.play_out(launch)
  expect path.size == 101 and game.visits[1].trail[..101] == path
}
