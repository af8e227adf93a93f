// The choice of house.
import widgets/dialog
import ../play
import ../rules/houses { House }
import ../rules/records { stars_for }
import ./stars { Stars }

// Asks first if that would throw away a game that's under way.
pub action move_to(house: House) {
  skip if running

  if play.phase != :finished and not play.game.visits.is_empty() {
    is_sure = await dialog.confirm(
      "Give up this game?",
      detail: "Its score won't be kept.",
      accept: "Give up",
      decline: "Keep playing",
    )

    if not is_sure { return }
  }

  play.start_game(house)
}

pub view Street() {
  <div class="street" role="group" aria-label="House">
    for house in House.all {
      <button
        aria-pressed={house == play.game.house}
        on.click={if house != play.game.house { move_to(house) }}
      >
        <span class="title">{house.title}</span>
        <Stars count={stars_for(house, play.best_in(house) else 0)}/>
      </button>
    }
  </div>
}
