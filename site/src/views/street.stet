// The choice of house.
import ../albums
import ../openings
import ../play
import ../rules/houses { House }
import ../rules/records { stars_for }
import ./stars { Stars }

pub view Street() {
  <div class="street" role="group" aria-label="House">
    for house in House.all {
      <button
        aria-pressed={house == play.game.house}
        on.click={if house != play.game.house { openings.start_game(house) }}
      >
        <span class="title">{house.title}</span>
        <Stars count={stars_for(house, albums.best_in(house) else 0)}/>
      </button>
    }
  </div>
}
