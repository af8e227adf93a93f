// What the browser keeps of finished games: each house's best score, and its album.
import storage
import ./rules/album { Album, Entry, Placing, SavedGame }
import ./rules/game { FinalScore }
import ./rules/houses { House }
import ./rules/itinerary { Itinerary }
import ./rules/records { Records }

live records = storage.slot("records", Records {})

pub fn best_in(house: House) -> Int? { @records.value.best_in(house) }

// Whether the game that has just finished beat an earlier best, and how it did in the album.
pub var is_new_best = false
pub var placing: Placing? = none

pub fn keep_score(take final: FinalScore) {
  (itinerary, score) = final.open()
  @is_new_best = @records.change(it => it.enter(itinerary.house, score))
  @placing = keep(itinerary)
}

// Each game has a key of its own, so two tabs never write over each other's, and one that can't be
// read costs no other. The key has its code, and holds its number.
const prefix = "album/"

pub var saved = read_saved()

live other_tabs = storage.watch(prefix, on.outside_change: @saved = read_saved())

fn read_saved() -> List<SavedGame> {
  Storage.keys(:local).filter_map(key => {
    code = try key.strip_prefix(prefix)
    SavedGame { code, number: try (try Storage.get(:local, key)).to_int() }
  })
}

// Returns none if the game earned a place, but the browser wouldn't save it.
fn keep(itinerary: Itinerary) -> Placing? {
  // A game goes only when another has displaced it, and has been saved.
  claim before forget(lost) {
    write returned true
      and any Album.enter returned entered { entered is :took(_, some(fifth)) and fifth == lost }
  }

  @saved = read_saved()
  var album = Album(itinerary.house, @saved)
  outcome = album.enter(Entry(itinerary))
  :took(_, displaced) = outcome else return outcome
  if not write(itinerary) { return none }
  if displaced is some(fifth) { forget(fifth) }
  @saved = read_saved()
  outcome
}

fn write(itinerary: Itinerary) -> Bool {
  // Only a number that was edited by hand can be the highest that there is.
  latest = @saved.map(game => game.number).max() else 0
  Storage.set(:local, "{prefix}{itinerary.code()}", "{latest.checked_add(1) else latest}")
}

fn forget(itinerary: Itinerary) { _ = Storage.set(:local, "{prefix}{itinerary.code()}", none) }
