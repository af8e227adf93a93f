// A house's five best games. Only their launches and clearings are saved, and their scores are
// found by playing them, so the two can't disagree.
import ./game { Game }
import ./houses { House }
import ./itinerary { Itinerary }

pub const album_size = 5

// A finished game, and what each of its visits scored.
pub type Entry {
  pub readonly itinerary: Itinerary,
  pub readonly points: List<Int>,
  pub readonly score: Int,
}
  claim @score == Game.after(@itinerary).score()
  claim @points == Game.after(@itinerary).visits.map(visit => visit.points())

pub fn Entry.new(itinerary: Itinerary) -> Entry {
  claim result.itinerary == itinerary

  game = Game.after(itinerary)
  Entry { itinerary, points: game.visits.map(visit => visit.points()), score: game.score() }
}

pub type Album { pub readonly entries: List<Entry> = [] }
  claim @entries.size <= 5
  // The highest comes first, and no game is there twice.
  claim every later in 0..@entries.size {
    every earlier in 0..later {
      @entries[earlier].score >= @entries[later].score
        and @entries[earlier].itinerary != @entries[later].itinerary
    }
  }
  // An album never loses a game, except its fifth to a better one.
  claim every method {
    every i, kept in old @entries {
      is_bettered =
        @entries.any(other => other.score > kept.score and not (old @entries).has(other))
      @entries.has(kept) or (i == 4 and is_bettered)
    }
  }

// Places count from 1. `displaced` is the game that lost its own, if the album was full.
pub type Placing = took(place: Int, displaced: Itinerary?) | already_there | too_low

pub fn Album.enter(edit self, entry: Entry) -> Placing {
  spec was = old @entries
  spec is_there = was.any(kept => kept.itinerary == entry.itinerary)
  claim (result == :already_there) == is_there
  claim (result == :too_low) == (not is_there and was.size == 5 and was[4].score >= entry.score)
  claim if result is not :took(_, _) { identical(self, old self) }

  // It goes after each game that scored as much, and the rest move down.
  claim if result is :took(place, displaced) {
    @entries.size == min(was.size + 1, 5)
      and @entries.get(place - 1) == entry
      and displaced == was.get(4)?.itinerary
      and every i, kept in was {
        if kept.score >= entry.score {
          @entries[i] == kept
        } else {
          i == 4 or @entries[i + 1] == kept
        }
      }
  }

  if @entries.any(kept => kept.itinerary == entry.itinerary) { return :already_there }
  index = @entries.find_where(kept => kept.score < entry.score) else @entries.size
  if index == album_size { return :too_low }
  displaced = if @entries.size == album_size { @entries.pop()?.itinerary } else { none }
  @entries.insert(index, entry)
  :took(index + 1, displaced)
}

// A game as it's saved. A later one has a higher number, which settles ties.
pub data SavedGame { code: Text, number: Int }

// Two tabs can each save a game at once, so there may be more than five.
pub fn Album.new(house: House, saved: [SavedGame]) -> Album {
  claim result.entries.all(entry => entry.itinerary.house == house)
  claim every game in saved { result.does_justice_to(game, house) }

  var album = Album {}
  in_order = saved.sorted_by(game => game.number)
  for done, game in in_order {
    invariant album.entries.all(entry => entry.itinerary.house == house)
    invariant every i in 0..done { album.does_justice_to(in_order[i], house) }

    itinerary = Itinerary.from_code(game.code) else continue
    if itinerary.house == house { _ = album.enter(Entry(itinerary)) }
  }

  album
}

// A game of this house that can be read is in the album, unless five others scored as much.
spec fn Album.does_justice_to(self, game: SavedGame, house: House) -> Bool {
  itinerary = Itinerary.from_code(game.code) else return true
  itinerary.house != house
    or @entries.any(entry => entry.itinerary == itinerary)
    or (@entries.size == 5 and @entries[4].score >= Game.after(itinerary).score())
}
