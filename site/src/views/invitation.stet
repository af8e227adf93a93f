// A game that a friend has sent.
import icons { Icon }
import ../openings
import ../rules/album { Entry }
import ../rules/records { stars_for }
import ../words
import ./stars { Stars }

pub view Invitation(sent: Entry) {
  live house = sent.itinerary.house

  <section class="invitation">
    <div class="headline">
      <h2>"A friend's game in the {@house.title.lower_ascii()}"</h2>
      <p>
        "It scored "<strong class="total">{words.number(sent.score)}</strong>" "
        <Stars count={stars_for(@house, sent.score)}/>
      </p>
    </div>
    <div class="answers">
      <button on.click={openings.start(:replay(sent.itinerary))}>
        <Icon name={icons.play}/>"Watch"
      </button>
      <button class="primary" on.click={openings.start(:challenge(sent))}>"Beat it"</button>
    </div>
  </section>
}
