import ../albums
import ../controls
import ../links
import ../play
import ../rules/game { visits_in_a_game }
import ../words

pub view Scoreboard() {
  live visit_number = play.game.visits.size + (if play.phase == :aiming { 1 } else { 0 })

  // The spin that's left in the top, or that the next one will start with.
  live spin_percent = match play.game.visits.last() {
    some(visit) if play.phase != :aiming => visit.top.stamina().ceil_div(10)
    else => controls.launch.top().stamina().ceil_div(10)
  }

  <section class="scoreboard" aria-label="The score">
    if play.game.is_replay() {
      <strong class="banner">"This is a replay"</strong>
    } else if links.state is :challenge(target) {
      <strong class="banner">"Score to beat: {words.number(target)}"</strong>
    }
    <dl>
      <div><dt>"Score"</dt><dd class="score">{words.number(play.game.score())}</dd></div>
      <div>
        <dt>"Best"</dt>
        <dd class="best">
          {albums.best_in(play.game.house).map(best => words.number(best)) else "–"}
        </dd>
      </div>
      <div><dt>"Visit"</dt><dd class="visit">"{@visit_number} of {visits_in_a_game}"</dd></div>
      <div><dt>"Spin"</dt><dd class="spin">"{@spin_percent}%"</dd></div>
    </dl>
    <div class="gauge" aria-hidden="true"><div style.width="{@spin_percent}%"></div></div>
    <p role="status" class.warning={links.state is :broken}>
      if links.state is :broken {
        "That link doesn't hold a game that can be played, so here's a new one."
      } else {
        {words.news(play.game)}
      }
    </p>
  </section>
}
