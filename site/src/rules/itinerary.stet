// All that it takes to play a game over again, and the code that it's saved and sent in.
import ./game { visits_in_a_game }
import ./houses { House }
import ./launch { Aim, Launch, Leg, Throw }
import ./top { Spin, Tip }

pub data Itinerary { house: House, legs: [Leg; visits_in_a_game] }

// This goes before a launch, since after it a code that was cut short could lose it unnoticed.
const cleared_mark = "cleared,"

// The house and each launch, as in "cottage/cork,24,5,clockwise/…". A launch ends in a word, since
// a throw of 10 that was cut short would be read as 1.
pub fn Itinerary.code(self) -> Text {
  var code: Text = @house.name
  for leg in @legs {
    launch = leg.launch
    code.add(if leg.is_after_clearing { "/{cleared_mark}" } else { "/" })
    code.add("{launch.tip.name},{launch.aim},{launch.throw},{launch.spin.name}")
  }

  code
}

pub fn Itinerary.from_code(code: Str) -> Itinerary? {
  [house, first, second, third] = code.split('/').list() else return none
  Itinerary {
    house: try House.from_name(house),
    legs: [try read_leg(first), try read_leg(second), try read_leg(third)],
  }
}

fn read_leg(code: Str) -> Leg? {
  unmarked = code.strip_prefix(cleared_mark)
  Leg { launch: try read_launch(unmarked else code), is_after_clearing: unmarked is not none }
}

fn read_launch(code: Str) -> Launch? {
  [tip, aim, throw, spin] = code.split(',').list() else return none
  Launch {
    tip: try Tip.from_name(tip),
    spin: try Spin.from_name(spin),
    aim: try Aim.of(try aim.to_int()),
    throw: try Throw.of(try throw.to_int()),
  }
}
