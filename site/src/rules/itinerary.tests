import ./samples { cleared_code, cleared_game, sample_code, sample_game }

test "a code has the house, and then each launch" {
  expect sample_game.code() == sample_code and Itinerary.from_code(sample_code) == sample_game
}

test "a code marks each launch that came after a clearing" {
  expect cleared_game.code() == cleared_code and Itinerary.from_code(cleared_code) == cleared_game
}

test "any itinerary reads back from its code, and none from a code that's cut short" (
  itinerary: Itinerary,
) {
  code = itinerary.code()
  expect Itinerary.from_code(code) == itinerary
  for size in 0..code.size { expect Itinerary.from_code(code[..size]) is none }
}

test "a code has to hold a house and exactly three allowed launches" {
  (right, wrong) = each(
    ("cottage", "castle"),
    ("cottage/", ""),
    ("cork", "spike"),
    ("bead", "swept,bead"),
    ("bead", "cleared,cleared,bead"),
    ("bead", "cleared/bead"),
    ("counterclockwise", "counterclockwise,cleared"),
    ("counterclockwise", "sideways"),
    (",24,", ",86,"),
    (",24,", ",-86,"),
    (",24,", ",24.5,"),
    (",24,", ",,"),
    (",24,", ",99999999999999999999,"),
    (",8,", ",0,"),
    (",8,", ",11,"),
    (",8,", ",8,8,"),
    ("counterclockwise", "clockwise/"),
    ("counterclockwise", "clockwise/cork,24,5,clockwise"),
  )

  expect Itinerary.from_code(sample_code.replace(right, wrong)) is none
}
