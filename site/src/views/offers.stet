// What can be done with one of the player's own finished games.
import icons { Icon }
import ../play
import ../rules/game { visits_in_a_game }
import ../rules/itinerary { Itinerary }

pub view Offers(itinerary: Itinerary) {
  <div class="offers">
    <button on.click={play.start(:replay(itinerary))}><Icon name={icons.play}/>"Watch"</button>
    <div class="retry">
      <span aria-hidden="true">"Try again from visit"</span>
      for made in 0..visits_in_a_game {
        <button
          aria-label="Try again from visit {made + 1}"
          on.click={play.start(:retry(itinerary, made))}
        >
          "{made + 1}"
        </button>
      }
    </div>
  </div>
}
