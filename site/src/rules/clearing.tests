import ./game { Game }
import ./houses { House }
import ./launch { Launch, Leg }
import ./pins { Rack }
import ./samples { cleared_game, play_out, played, sample_launches, waking_launch }
import ./visit { Visit }

// How many pins are standing, lying and cleared away.
fn census(game: Game) -> (Int, Int, Int) {
  pins = game.rack.pins
  (
    pins.count(pin => not pin.is_down()),
    pins.count(pin => pin.is_lying()),
    pins.count(pin => pin.is_cleared()),
  )
}

test "clearing takes the lying pins, but only between visits, and changes nothing else" {
  var game = Game(:cottage)
  game.clear_away()
  expect game == Game(:cottage)
  game.launch(sample_launches[0])
  while game.phase() == :spinning {
    expect not game.can_clear()
    game.clear_away()
    _ = game.step()
  }

  expect census(game) == (11, 7, 0) and game.can_clear()
  visits = copy game.visits
  game.clear_away()
  expect census(game) == (11, 0, 7) and not game.can_clear()
  expect game.score() == 70 and game.is_chinchilla_awake() and game.visits == visits
  expect game.is_floor_cleared and not game.visits[0].leg.is_after_clearing
}

test "a finished game can't be cleared" {
  var game = played(:cottage, sample_launches)
  game.clear_away()
  expect game == played(:cottage, sample_launches) and game.rack.has_lying_pins()
}

test "a clearing can help the next visit, or harm it" {
  (house, first, second, as_left, as_cleared) = each(
    (House.cottage, sample_launches[0], waking_launch, (80, 150), (130, 200)),
    (
      House.cottage,
      sample_launches[0],
      Launch { tip: :bead, spin: :counterclockwise, aim: 50 },
      (135, 205),
      (35, 105),
    ),
    (
      House.manor,
      Launch { tip: :cork, aim: 60, throw: 10 },
      Launch { tip: :bead, aim: 80, throw: 8 },
      (10, 45),
      (25, 60),
    ),
  )

  for (clears, expected) in [(false, as_left), (true, as_cleared)] {
    var game = played(house, [first])
    if clears { game.clear_away() }
    _ = play_out(edit game, second)
    expect (game.visits[1].points(), game.score()) == expected
  }
}

test "a visit after a clearing goes as it would in a house that never had those pins" (
  house: House,
  launches: [Launch; 3],
) {
  var game = played(house, launches[..1])
  for launch in launches[1..] {
    var bare = Rack(game.rack.pins.filter(pin => not pin.is_down()).map(pin => pin.spot))
    var model = Visit(Leg { launch, is_after_clearing: game.rack.has_lying_pins() })
    walls = house.plan().obstacles()
    while not model.is_over() {
      _ = model.step(game.plan, walls, edit bare, game.clock + model.ticks + 1)
    }

    score = game.score()
    game.clear_away()
    expect game.score() == score
    _ = play_out(edit game, launch)
    expect game.visits.last() == model and game.score() == score + model.points()
    expect game.rack.pins.filter(pin => not pin.is_cleared()) == bare.pins
  }
}

test "a game that's taken up again has the earlier clearings, and leaves the next to the player" {
  expect census(Game.after(cleared_game, 1)) == (11, 7, 0)
  game = Game.after(cleared_game, 2)
  expect census(game) == (8, 3, 7) and game.score() == 200 and game.can_clear()
  expect game.visits.map(visit => visit.leg.is_after_clearing) == [false, true]
  expect not game.is_floor_cleared
}

test "a replay shows the lying pins for a while, and then the cleared floor, before it launches" {
  var replay = Game.replay(cleared_game), lying = List<Int>()
  while replay.visits.size < 2 {
    _ = replay.step()
    replay.follow_script()
    if replay.phase() == :aiming and replay.visits.size == 1 { lying.push(census(replay).1) }
  }

  expect lying == List.filled(75, 7) + List.filled(75, 0)
}
