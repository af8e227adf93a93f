// Leaves one game for another.
import widgets/dialog
import ./clock
import ./controls
import ./covers
import ./links
import ./play
import ./rules/houses { House }
import ./rules/opening { Opening }
import ./sound

pub live can_stop_replay = play.game.is_replay() and play.phase != :finished

pub fn start_game(house: House) { start(:fresh(house)) }

pub fn stop_replay() {
  if @can_stop_replay { start_game(play.game.house) }
}

// Asks first if that would throw away a game that's under way.
pub action start(opening: Opening) {
  restart if running

  covers.uncover()
  if not is_under_way() or await is_given_up() { set_up(opening) }
  links.tidy_address()
}

fn is_under_way() -> Bool {
  play.phase != :finished and not play.game.visits.is_empty() and not play.game.is_replay()
}

fn is_given_up() -> Bool {
  await dialog.confirm(
    "Give up this game?",
    detail: "Its score won't be kept.",
    accept: "Give up",
    decline: "Keep playing",
  )
}

fn set_up(opening: Opening) {
  house = play.game.house
  links.follow(opening, house)
  play.begin(opening.game(house))
  clock.clear_effects()
  if opening is :replay(_) { sound.switch_on() }
  if opening is :retry(itinerary, visits_made) {
    controls.prepare(itinerary.legs[visits_made].launch)
  }

  // On a phone, the button that was pressed may be far below the house.
  Window.scroll("html", 0, 0)
}
