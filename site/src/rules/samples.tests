// Games whose results the tests know, and a way to play them with no page involved.
import ./game { Game }
import ./houses { House }
import ./itinerary { Itinerary }
import ./launch { Launch, Leg }
import ./visit { Event }

// Plays a visit to its end, as a player would. `Game.after` is checked against this, so neither
// may use the other.
pub fn play_out(edit game: Game, launch: Launch) -> List<Event> {
  var events = List<Event>()
  game.launch(launch)
  while game.phase() == :spinning { events.append(game.step()) }
  events
}

pub fn played(house: House, launches: [Launch]) -> Game {
  var game = Game(house)
  for launch in launches { _ = play_out(edit game, launch) }
  game
}

// `cleared` says, for each launch, whether the floor was cleared just before it.
pub fn game_of(
  launches: [Launch; 3],
  house: House = :cottage,
  cleared: [Bool; 3] = [false; 3],
) -> Itinerary {
  legs = [0, 1, 2].map(i => Leg { launch: launches[i], is_after_clearing: cleared[i] })
  Itinerary { house, legs: [legs[0], legs[1], legs[2]] }
}

// A whole game in the cottage. It leaves three pins standing, worth 10, 50 and 100, out of 370 in
// all. The three black pins cost 50, and so does one waking, so it scores 110.
pub const sample_game = game_of(sample_launches)

pub const sample_launches = [
  Launch { tip: :cork, aim: 24 },
  Launch { tip: :bead, aim: 28 },
  Launch { tip: :needle, spin: :counterclockwise, aim: -40, throw: 8 },
]

// Albums and links hold codes like this one, so it has to go on being read.
pub const sample_code =
  "cottage/cork,24,5,clockwise/bead,28,5,clockwise/needle,-40,8,counterclockwise"

// After the sample game's first launch, this scores 80, since a lying pin wakes the chinchilla. On
// a cleared floor it scores 130.
pub const waking_launch = Launch { tip: :cork, spin: :counterclockwise, aim: 60, throw: 8 }

// Its visits score 70, 130 and 20. With no clearing they score 70, 80 and 30.
pub const cleared_game = game_of(cleared_launches, cleared: [false, true, true])
pub const cleared_launches = [sample_launches[0], waking_launch, sample_launches[1]]

pub const cleared_code =
  "cottage/cork,24,5,clockwise/cleared,cork,60,8,counterclockwise/cleared,bead,28,5,clockwise"

// The sample game with another last launch.
pub fn ending_with(last: Launch) -> Itinerary {
  game_of([sample_launches[0], sample_launches[1], last])
}

// A game in the townhouse, whose visits score 40, 30 and 105.
pub const friends_code =
  "townhouse/bead,-75,7,counterclockwise/bead,-83,10,clockwise/bead,-52,5,counterclockwise"
