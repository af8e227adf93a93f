import ../albums
import ../covers
import ../links
import ../openings
import ../play
import ../rules/records { star_scores, stars_for }
import ../words
import ./offers { Offers }
import ./stars { Stars }

pub view Ending() {
  live score = play.game.score()
  live next_star = star_scores(play.game.house).first_where(needed => needed > @score)
  live prizes = play.game.rack.pins.filter(pin => pin.spot.value > 0)

  <section class="ending">
    <div class="rating"><Stars count={stars_for(play.game.house, @score)}/></div>
    <h2>
      if play.game.is_replay() {
        "The replay is over"
      } else if albums.is_new_best {
        "Your best game yet!"
      } else {
        "The visiting is over"
      }
    </h2>
    if not play.game.is_replay() and links.state is :challenge(target) {
      <p class="verdict">{words.verdict(@score, target)}</p>
    }
    <p>
      "You scored {words.number(@score)}, and toppled "
      "{@prizes.count(pin => pin.is_down())} of the {@prizes.size} pins worth having. "
      {words.chinchilla_report(play.game.visits.count(visit => visit.woke_chinchilla))}
    </p>
    if not play.game.is_replay() {
      <p>
        <span class="placing">{words.placing(albums.placing)}</span>" "
        <button class="link" on.click={covers.open(:album)}>"Open the album"</button>
      </p>
    }
    if @next_star is some(needed) { <p class="muted">"The next star is at {needed}."</p> }
    <button class="primary" on.click={openings.start_game(play.game.house)}>"Play again"</button>
    if play.game.itinerary() is some(itinerary) { <Offers itinerary={itinerary}/> }
  </section>
}
