// What can be done with one of the player's own finished games.
import browser
import icons { Icon }
import ../links { Copier }
import ../openings
import ../rules/game { visits_in_a_game }
import ../rules/itinerary { Itinerary }

pub view Offers(itinerary: Itinerary) {
  var link = ""
  var is_copied: Bool? = none

  action copy_link() {
    skip if running

    @link = links.link_to(itinerary)
    @is_copied = (await Copier.write(@link)) is :copied
  }

  <div class="offers">
    <button on.click={openings.start(:replay(itinerary))}><Icon name={icons.play}/>"Watch"</button>
    <button on.click={copy_link()}><Icon name={icons.link}/>"Copy link"</button>
    <div class="retry">
      <span aria-hidden="true">"Try again from visit"</span>
      for made in 0..visits_in_a_game {
        <button
          aria-label="Try again from visit {made + 1}"
          on.click={openings.start(:retry(itinerary, made))}
        >
          "{made + 1}"
        </button>
      }
    </div>
    <div class="outcome" aria-live="polite">
      if @is_copied == true { "The link is copied." }
      if @is_copied == false {
        <label>
          "This browser wouldn't copy the link, so here it is."
          <input readonly autofocus value={@link} on.mount={element.select()}/>
        </label>
      }
    </div>
  </div>
}
