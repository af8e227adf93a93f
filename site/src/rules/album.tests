import ./launch { Launch }
import ./samples {
  cleared_game, cleared_launches, ending_with, game_of, sample_game, sample_launches,
}

fn Album.scores(self) -> List<Int> { @entries.map(entry => entry.score) }

// This scores 110, as the sample game does.
const tying_game = ending_with(Launch { tip: :needle, spin: :counterclockwise, aim: -50, throw: 8 })

test "an entry has each visit's points, and their sum" {
  expect Entry(sample_game).points == [70, 5, 35] and Entry(sample_game).score == 110
}

test "an album keeps the five best, and the earlier of two that tie" {
  poor_game = ending_with(Launch { tip: :cork, aim: -50, throw: 3 })
  var album = Album {}
  for (game, placing) in [
    (sample_game, Placing.took(1, none)),
    (sample_game, Placing.already_there),
    (ending_with(Launch { tip: :cork, aim: 30 }), Placing.took(1, none)),
    (tying_game, Placing.took(3, none)),
    (poor_game, Placing.took(4, none)),
    (ending_with(Launch { tip: :cork, aim: 20 }), Placing.took(2, none)),
    (ending_with(Launch { tip: :cork, aim: 80 }), Placing.took(2, poor_game)),
    (ending_with(Launch { tip: :cork, aim: 40, throw: 8 }), Placing.took(2, tying_game)),
    (tying_game, Placing.too_low),
  ] {
    expect album.enter(Entry(game)) == placing
  }

  expect album.scores() == [245, 140, 135, 125, 110] and album.entries[4] == Entry(sample_game)
}

test "the same launches in another order are another game" {
  var album = Album {}
  _ = album.enter(Entry(sample_game))
  expect album.enter(Entry(game_of([sample_launches[1], sample_launches[0], sample_launches[2]])))
    is :took(_, none)
}

test "the same launches with other clearings are another game, with its own score" {
  var album = Album {}
  for (second, third) in [(false, false), (false, true), (true, false), (true, true)] {
    itinerary = game_of(cleared_launches, cleared: [false, second, third])
    expect album.enter(Entry(itinerary)) is :took(_, none)
  }

  expect album.scores() == [230, 220, 180, 170] and album.entries[1].points == [70, 130, 20]
  expect album.enter(Entry(cleared_game)) == :already_there
}

test "an album is read in the order that it was saved, with no repeats, strays or nonsense" {
  (first, second) = (Entry(sample_game), Entry(tying_game))
  saved = [
    SavedGame { code: second.itinerary.code(), number: 7 },
    SavedGame { code: "cottage/cork", number: 1 },
    SavedGame { code: first.itinerary.code(), number: 9 },
    SavedGame { code: game_of(sample_launches, :manor).code(), number: 2 },
    SavedGame { code: first.itinerary.code(), number: 3 },
  ]

  expect Album(:cottage, saved).entries == [first, second]
  expect Album(:townhouse, saved).entries.is_empty()
}
