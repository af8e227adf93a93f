// The choice of house.
import ../play
import ../rules/houses { House }
import ../rules/records { stars_for }
import ./stars { Stars }

pub view Street() {
  <div class="street" role="group" aria-label="House">
    for house in House.all {
      <button
        aria-pressed={house == play.game.house}
        on.click={if house != play.game.house { play.start_game(house) }}
      >
        <span class="title">{house.title}</span>
        <Stars count={stars_for(house, play.best_in(house) else 0)}/>
      </button>
    }
  </div>
}
