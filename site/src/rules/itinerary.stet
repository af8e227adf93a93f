// All that it takes to play a game over again, and the code that it's saved and sent in.
import ./game { visits_in_a_game }
import ./houses { House }
import ./launch { Aim, Launch, Throw }
import ./top { Spin, Tip }

// For each visit, whether the floor was cleared just before it.
pub type Clearings = [Bool; visits_in_a_game]
pub const no_clearings: Clearings = [false; visits_in_a_game]

pub data Itinerary {
  house: House,
  launches: [Launch; visits_in_a_game],
  clearings: Clearings = no_clearings,
}

// This goes before a launch, since after it a code that was cut short could lose it unnoticed.
const cleared_mark = "cleared,"

// The house and each launch, as in "cottage/cork,24,5,clockwise/…". A launch ends in a word, since
// a throw of 10 that was cut short would be read as 1.
pub fn Itinerary.code(self) -> Text {
  var code: Text = @house.name
  for i, launch in @launches {
    code.add(if @clearings[i] { "/{cleared_mark}" } else { "/" })
    code.add("{launch.tip.name},{launch.aim},{launch.throw},{launch.spin.name}")
  }

  code
}

pub fn Itinerary.from_code(code: Str) -> Itinerary? {
  [house, first, second, third] = code.split('/').list() else return none
  Itinerary {
    house: try House.from_name(house),
    launches: [try read_launch(first), try read_launch(second), try read_launch(third)],
    clearings: [is_marked(first), is_marked(second), is_marked(third)],
  }
}

fn is_marked(code: Str) -> Bool { code.starts_with(cleared_mark) }

fn read_launch(code: Str) -> Launch? {
  [tip, aim, throw, spin] =
    (code.strip_prefix(cleared_mark) else code).split(',').list() else return none
  Launch {
    tip: try Tip.from_name(tip),
    spin: try Spin.from_name(spin),
    aim: try Aim.of(try aim.to_int()),
    throw: try Throw.of(try throw.to_int()),
  }
}
