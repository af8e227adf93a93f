import ./launch { Launch }
import ./samples { cleared_game, ending_with, sample_game }

fn entry(launches: [Launch; 3]) -> Entry { Entry(Itinerary { house: :cottage, launches }) }

fn Album.scores(self) -> List<Int> { @entries.map(entry => entry.score) }

// This scores 110, as the sample game does.
const tying_game = ending_with(Launch { tip: :needle, spin: :counterclockwise, aim: -50, throw: 8 })

test "an entry has each visit's points, and their sum" {
  expect entry(sample_game).points == [70, 5, 35] and entry(sample_game).score == 110
}

test "an album keeps the five best, and the earlier of two that tie" {
  poor_game = ending_with(Launch { tip: :cork, aim: -50, throw: 3 })
  var album = Album {}
  for (launches, placing) in [
    (sample_game, Placing.took(1, none)),
    (sample_game, Placing.already_there),
    (ending_with(Launch { tip: :cork, aim: 30 }), Placing.took(1, none)),
    (tying_game, Placing.took(3, none)),
    (poor_game, Placing.took(4, none)),
    (ending_with(Launch { tip: :cork, aim: 20 }), Placing.took(2, none)),
    (ending_with(Launch { tip: :cork, aim: 80 }), Placing.took(2, entry(poor_game).itinerary)),
    (
      ending_with(Launch { tip: :cork, aim: 40, throw: 8 }),
      Placing.took(2, entry(tying_game).itinerary),
    ),
    (tying_game, Placing.too_low),
  ] {
    expect album.enter(entry(launches)) == placing
  }

  expect album.scores() == [245, 140, 135, 125, 110] and album.entries[4] == entry(sample_game)
}

test "the same launches in another order are another game" {
  var album = Album {}
  _ = album.enter(entry(sample_game))
  expect album.enter(entry([sample_game[1], sample_game[0], sample_game[2]])) is :took(_, none)
}

test "the same launches with other clearings are another game, with its own score" {
  var album = Album {}
  for (second, third) in [(false, false), (false, true), (true, false), (true, true)] {
    itinerary = Itinerary { ..cleared_game, clearings: [false, second, third] }
    expect album.enter(Entry(itinerary)) is :took(_, none)
  }

  expect album.scores() == [230, 220, 180, 170] and album.entries[1].points == [70, 130, 20]
  expect album.enter(Entry(cleared_game)) == :already_there
}

test "an album is read in the order that it was saved, with no repeats, strays or nonsense" {
  (first, second) = (entry(sample_game), entry(tying_game))
  saved = [
    SavedGame { code: second.itinerary.code(), number: 7 },
    SavedGame { code: "cottage/cork", number: 1 },
    SavedGame { code: first.itinerary.code(), number: 9 },
    SavedGame { code: Itinerary { house: :manor, launches: sample_game }.code(), number: 2 },
    SavedGame { code: first.itinerary.code(), number: 3 },
  ]

  expect Album(:cottage, saved).entries == [first, second]
  expect Album(:townhouse, saved).entries.is_empty()
}
