// The games that the browser keeps. Each has a key of its own, so two tabs never write over each
// other's, and one that can't be read costs no other. The key has its code, and holds its number.
import storage
import ./rules/album { Album, Entry, Placing, SavedGame }
import ./rules/itinerary { Itinerary }

const prefix = "album/"

pub var saved = read_saved()

live other_tabs = storage.watch(prefix, on.outside_change: @saved = read_saved())

fn read_saved() -> List<SavedGame> {
  Storage.keys(:local).filter_map(key => {
    code = try key.strip_prefix(prefix)
    SavedGame { code, number: try (try Storage.get(:local, key)).to_int() }
  })
}

// Returns none if the game earned a place, but the browser wouldn't save it.
pub fn keep(itinerary: Itinerary) -> Placing? {
  // A game goes only when another has displaced it, and has been saved.
  claim before forget(lost) {
    write returned true
      and any Album.enter returned placing { placing is :took(_, some(fifth)) and fifth == lost }
  }

  @saved = read_saved()
  var album = Album(itinerary.house, @saved)
  placing = album.enter(Entry(itinerary))
  :took(_, displaced) = placing else return placing
  if not write(itinerary) { return none }
  if displaced is some(fifth) { forget(fifth) }
  @saved = read_saved()
  placing
}

fn write(itinerary: Itinerary) -> Bool {
  // Only a number that was edited by hand can be the highest that there is.
  latest = @saved.map(game => game.number).max() else 0
  Storage.set(:local, "{prefix}{itinerary.code()}", "{latest.checked_add(1) else latest}")
}

fn forget(itinerary: Itinerary) { _ = Storage.set(:local, "{prefix}{itinerary.code()}", none) }
