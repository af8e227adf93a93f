// All that it takes to play a game over again, and the code that it's saved and sent in.
import ./game { visits_in_a_game }
import ./houses { House }
import ./launch { Aim, Launch, Throw }
import ./top { Spin, Tip }

pub data Itinerary { house: House, launches: [Launch; visits_in_a_game] }

// The house and each launch, as in "cottage/cork,24,5,clockwise/…". A launch ends in a word, since
// a throw of 10 that was cut short would be read as 1.
pub fn Itinerary.code(self) -> Text {
  launches =
    @launches.map(launch => "{launch.tip.name},{launch.aim},{launch.throw},{launch.spin.name}")
  "{@house.name}/{launches.join("/")}"
}

pub fn Itinerary.from_code(code: Str) -> Itinerary? {
  [house, first, second, third] = code.split('/').list() else return none
  Itinerary {
    house: try House.from_name(house),
    launches: [try read_launch(first), try read_launch(second), try read_launch(third)],
  }
}

fn read_launch(code: Str) -> Launch? {
  [tip, aim, throw, spin] = code.split(',').list() else return none
  Launch {
    tip: try Tip.from_name(tip),
    spin: try Spin.from_name(spin),
    aim: try Aim.of(try aim.to_int()),
    throw: try Throw.of(try throw.to_int()),
  }
}
