// Whole games, watched a tick at a time, to see that whatever is touched answers as it should. The
// sizes are written out here, so that a slip in the game's own can't hide.
import ./game { Game }
import ./house { Plan }
import ./houses { House }
import ./launch { Launch }
import ./visit { Event, Visit }

const top_radius = 20.0
const basket_radius = 40.0

// Something that a wall has pushed out of itself ends up no further off than this.
const hair = 1e-9

fn watch(house: House, launches: [Launch]) -> Game {
  plan = house.plan()
  var game = Game(house)
  for i, launch in launches {
    game.launch(launch)
    while game.phase() == :spinning {
      events = game.step()
      expect_top_heard(plan, game.visits[i], events)
    }
  }

  game
}

fn expect_top_heard(plan: Plan, visit: Visit, events: [Event]) {
  is_against_basket = visit.position.distance_to(plan.basket) < basket_radius + top_radius + hair
  was_kicked_by_it = events.any(
    event => event is :kick(point, _) and point.distance_to(plan.basket) < basket_radius + hair
  )

  if is_against_basket or was_kicked_by_it { expect visit.woke_chinchilla }
}

test "every bump of the basket wakes the chinchilla" (house: House, launches: [Launch; 3]) {
  set_time_limit(120s)
  _ = watch(house, launches)
}

test "a top that a wall pushes into the basket wakes her" {
  launch = each(
    Launch { tip: :cork, aim: 30, throw: 7 },
    Launch { tip: :cork, spin: :counterclockwise, aim: -73, throw: 5 },
  )

  expect watch(:cottage, [launch]).is_chinchilla_awake()
}
