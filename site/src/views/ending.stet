import ../play
import ../words

pub view Ending() {
  live prizes = play.game.rack.pins.filter(pin => pin.spot.value > 0)

  <section class="ending">
    <h2>"The visiting is over"</h2>
    <p>
      "You scored {words.number(play.game.score())}, and toppled "
      "{@prizes.count(pin => pin.is_down())} of the {@prizes.size} pins worth having. "
      {words.chinchilla_report(play.game.visits.count(visit => visit.woke_chinchilla))}
    </p>
    <button class="primary" on.click={play.start_over()}>"Play again"</button>
  </section>
}
