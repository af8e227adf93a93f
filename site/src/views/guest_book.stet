// A line for each visit: how it was launched, where it went and what it knocked over.
import ../controls
import ../play
import ../rules/visit { Visit, waking_penalty }
import ../words

pub view GuestBook() {
  <section class="guest-book">
    <h2>"Guest book"</h2>
    if play.game.visits.is_empty() {
      <p>
        "Nobody has called yet."
        if controls.can_aim {
          " Drag on the floor to aim your first top, and then launch it."
        }
      </p>
    }
    <ol>
      for i, visit in play.game.visits key i {
        <Entry visit={visit}/>
      }
    </ol>
  </section>
}

view Entry(visit: Visit) {
  <li>
    <strong class="rooms">{visit.rooms.join(", ")}</strong>
    <strong class="points" class.loss={visit.points() < 0}>{words.signed(visit.points())}</strong>
    <small class="launch">{words.leg_summary(visit.leg)}</small>
    <div class="tally">
      for i, value in visit.fallen key i {
        <span class.loss={value < 0}>{words.signed(value)}</span>
      }
      if visit.woke_chinchilla {
        <span class="loss">"chinchilla {words.signed(-waking_penalty)}"</span>
      }
    </div>
  </li>
}
