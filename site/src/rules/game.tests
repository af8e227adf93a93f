import ./house { basket_radius, find_contact }
import ./pins { lying_radius }
import ./samples { play_out, played }
import ./top { Spin, Tip, rim_radius }

test "a game is three visits, and then takes no more" {
  var game = Game(:cottage)
  for _ in 0..3 {
    expect game.phase() == :aiming
    _ = play_out(edit game, Launch {})
  }

  expect game.phase() == :finished
  game.launch(Launch {})
  expect game.visits.size == 3
}

test "the score is the pins on the floor, less 50 for each waking" (
  house: House,
  launches: [Launch; 3],
) {
  var game = Game(house), events = List<Event>()
  for launch in launches { events.append(play_out(edit game, launch)) }

  wakings = events.count(event => event == :chinchilla_woke)
  down = game.rack.pins.filter(pin => pin.is_down())
  expect game.score() == down.sum(pin => pin.spot.value) - 50 * wakings
  for pin in game.rack.pins {
    announced = events.count(event => event == :pin_fell(pin.spot.position, pin.spot.value))
    expect announced == (if pin.is_down() { 1 } else { 0 })
  }
}

test "neither the top nor a pin ever gets into a wall" (house: House, launches: [Launch; 3]) {
  set_time_limit(120s)
  var game = Game(house)
  for launch in launches { game.expect_solid_walls(launch) }
}

test "a pin that's swept into the gap behind the nursery's basket isn't squeezed into the wall" {
  var game = Game(:townhouse)
  game.expect_solid_walls(Launch { tip: :needle, spin: :clockwise, aim: -9, throw: 2 })
}

// The walls come from the house, since the game's own list could have left one out.
fn Game.expect_solid_walls(edit self, launch: Launch) {
  walls = @house.plan().obstacles()
  @launch(launch)
  while @phase() == :spinning {
    (before, places) = (@visits[@visits.size - 1].position, @rack.pins.map(pin => pin.position()))
    _ = @step()
    after = @visits[@visits.size - 1].position

    // Steps this short can't jump a wall.
    expect before.distance_to(after) < 10.0
    expect find_contact(walls, after, F64(rim_radius) - 3.0) is none
    for i, pin in @rack.pins {
      if pin.position() == places[i] { continue }
      expect pin.position().distance_to(places[i]) < 20.0
      expect find_contact(walls, pin.position(), 5.0) is none
    }
  }
}

test "in a real house, every kick goes the way that the rim is turning" (
  house: House,
  launch: Launch,
) {
  var game = Game(house)
  game.launch(launch)
  while game.phase() == :spinning {
    events = game.step()
    if events is [:kick(point, push)] {
      // The rim moves clockwise where it touches, and so drives the top the opposite way.
      rim_motion = (point - game.visits[0].position).turned_right()
      expect (push.dot(rim_motion) < 0.0) == (launch.spin == :clockwise)
    }
  }
}

test "the top follows the path that was foreseen" (house: House, launches: [Launch; 3]) {
  var game = Game(house)
  for i, launch in launches {
    path = game.foresee(launch, 200)
    _ = play_out(edit game, launch)
    expect path.size == 101 and game.visits[i].trail[..101] == path
  }
}

test "all that moves, falls or wakes in a visit was set going by its own top" (
  house: House,
  launches: [Launch; 3],
) {
  var game = Game(house)
  for launch in launches { game.expect_own_doing(launch) }
}

// Plays a visit, and traces the first change in each pin, and any waking, back to the top.
fn Game.expect_own_doing(edit self, launch: Launch) {
  at_launch = copy @rack.pins
  var set_going = List<Int>()
  @launch(launch)
  while @phase() == :spinning {
    events = @step()
    for i, pin in @rack.pins {
      was = at_launch[i]
      if set_going.has(i) or pin == was { continue }
      expect @is_top_at(was.position(), was.radius())
        or (not was.is_down() and @is_any_pin_at(set_going, was.position(), was.radius()))
      set_going.push(i)
    }

    if events.has(:chinchilla_woke) {
      expect @is_top_at(@plan.basket, basket_radius)
        or @is_any_pin_at(set_going, @plan.basket, basket_radius)
    }
  }
}

// After touching something, the top may be pushed a few millimeters by a wall in the same tick.
fn Game.is_top_at(self, center: Vector, radius: F64) -> Bool {
  @visits[@visits.size - 1].position.distance_to(center) < radius + F64(rim_radius) + 6.0
}

fn Game.is_any_pin_at(self, indexes: [Int], center: Vector, radius: F64) -> Bool {
  indexes.any(i => @rack.pins[i].position().distance_to(center) < radius + lying_radius + 1.0)
}

// The score after the first of two visits, the pins that the second topples, and the score after
// it.
fn two_visits(house: House, first: Launch, second: Launch) -> (Int, List<Int>, Int) {
  var game = played(house, [first])
  first_score = game.score()
  _ = play_out(edit game, second)
  (first_score, game.visits[1].fallen, game.score())
}

test "a pin that was skidding when the rim came down doesn't wake her at the next launch" {
  expect two_visits(
    :townhouse,
    Launch { tip: :cork, aim: 28, throw: 4 },
    Launch { tip: :needle, aim: 82, throw: 8 },
  ) == (170, [5, 5, 10, -20], 170)
  expect two_visits(
    :cottage,
    Launch { tip: :bead, aim: 80, throw: 4 },
    Launch { tip: :needle, spin: :counterclockwise, aim: -54, throw: 4 },
  ) == (185, [5, 5, 25, 10, 10, 10], 250)
}

test "a pin that was skidding when the rim came down topples no other at the next launch" {
  expect two_visits(
    :manor,
    Launch { tip: :cork, aim: 53, throw: 9 },
    Launch { tip: :bead, spin: :counterclockwise, aim: 76, throw: 8 },
  ) == (200, [10, 10, 15, -10, 25], 250)
  expect two_visits(
    :townhouse,
    Launch { tip: :cork, aim: 20, throw: 2 },
    Launch { tip: :needle, aim: -5, throw: 3 },
  ) == (110, [10, 10, 10, 5], 145)
}

fn Game.lying_in(self, room: Str) -> List<Vector> {
  places = @rack.pins.filter(pin => pin.is_down()).map(pin => pin.position())
  places.filter(place => @plan.room_at(place)?.name == room)
}

test "the pins that lie in the study are still there a second after the next launch" {
  launch = Launch { aim: 28 }
  var game = played(:cottage, [launch])
  places = game.lying_in("Study")
  game.launch(launch)
  for _ in 0..ticks_per_second { _ = game.step() }
  expect places.size >= 2 and game.lying_in("Study") == places

  while game.phase() == :spinning { _ = game.step() }
  _ = play_out(edit game, launch)
  expect game.visits.map(visit => visit.points()) == [70, 25, 0]
}

test "a game that's played at once goes as it does by hand, however long the player takes to aim" (
  itinerary: Itinerary,
  pauses: [u8; 3],
) {
  var by_hand = Game(itinerary.house)
  for i, idle_ticks in pauses {
    for _ in 0..idle_ticks { _ = by_hand.step() }
    if itinerary.legs[i].is_after_clearing { by_hand.clear_away() }
    _ = play_out(edit by_hand, itinerary.legs[i].launch)
  }

  at_once = Game.after(itinerary)
  expect at_once.itinerary() == by_hand.itinerary()
  expect at_once.score() == by_hand.score()
  expect at_once.rack.pins.map(pin => pin.position())
    == by_hand.rack.pins.map(pin => pin.position())
  for i, visit in at_once.visits {
    expect visit.points() == by_hand.visits[i].points() and visit.trail == by_hand.visits[i].trail
  }
}

test "a replay plays its script by itself, takes no other launch or clearing, and hands in nothing" (
  script: Itinerary,
  meddling: Launch,
) {
  var replay = Game.replay(script)
  while replay.phase() != :finished {
    replay.clear_away()
    replay.launch(meddling)
    _ = replay.step()
    replay.follow_script()
  }

  var by_hand = Game(script.house)
  var made = script
  for edit leg in made.legs {
    // A generated script may ask for a clearing where there's nothing to clear.
    leg.is_after_clearing = leg.is_after_clearing and by_hand.rack.has_lying_pins()
    if leg.is_after_clearing { by_hand.clear_away() }
    _ = play_out(edit by_hand, leg.launch)
  }

  expect replay.itinerary() == made and replay.score() == by_hand.score()
  expect replay.visits.map(visit => visit.trail) == by_hand.visits.map(visit => visit.trail)
  if replay.hand_in() is some(final) { panic("it handed in {final.open().1}") }
}

// A spread of games in one house, with every tip, spin and throw.
fn assorted_games(house: House, count: Int) -> List<Game> {
  List.filled_by(count, number => {
    var game = Game(house)
    for n in 3 * number..3 * number + 3 {
      (tip, spin) = (Tip.all[(n + number) % 3], Spin.all[n / 5 % 2])
      _ = play_out(edit game, Launch { tip, spin, aim: n * 47 % 171 - 85, throw: n * 7 % 10 + 1 })
    }

    game
  })
}

// A sum of where each trail ends and each pin is, in thousandths of a millimeter.
fn Game.fingerprint(self) -> Int {
  places = @visits.map(visit => visit.tip_position()) + @rack.pins.map(pin => pin.position())
  places.sum(place => (place.x * 1000.0 + place.y * 3000.0).to_int_clamped())
}

// Albums and links hold no scores, so a change to these figures would change theirs too.
test "saved games and links keep their scores" {
  (house, scores, fingerprint) = each(
    (House.cottage, [200, 195, -10, 35, 30, 110, 75, 185, 150, 55], 299315992),
    (House.townhouse, [125, 130, 110, 50, 100, 30, 295, 30, 40, 155], 244329386),
    (House.manor, [135, 115, 50, 270, 75, 180, 220, 65, 150, 45], 308300195),
  )

  games = assorted_games(house, 10)
  expect games.map(game => game.score()) == scores
  expect games.sum(game => game.fingerprint()) == fingerprint
}
