// The canvas, and the loop that keeps it up to date.
import browser
import ../clock
import ../controls
import ../double_clicks { GuardedCanvas }
import ../paint/camera { floor_under, picture_width }
import ../paint/effect { paint_effect }
import ../paint/ground { Ground }
import ../paint/pen { pen_for, was_wiped }
import ../paint/scene { paint_scene }
import ../play
import ../rules/vector { at }
import ../words

// A hidden tab gets no frames, and the top should still be there when the player comes back.
const longest_frame_ms = 250.0

fn animate(canvas: HTMLCanvasElement) {
  var pen = pen_for(canvas) else return
  var ground = Ground(play.game, play.game_number)
  var last_frame = await Window.next_frame()
  loop {
    if was_wiped(pen) { pen = pen_for(canvas) else return }
    ground.catch_up(play.game, play.game_number)
    paint_scene(pen, ground.dusty, play.game, controls.launch, controls.path)
    for effect in clock.effects {
      paint_effect(pen, effect, play.game.plan.basket, play.game.clock)
    }

    now = await Window.next_frame()
    clock.pass_time(min(now - last_frame, longest_frame_ms) / 1000.0)
    last_frame = now
  }
}

pub view Board() {
  // The pointer that's aiming. A second finger is ignored.
  var pointer: Int? = none

  fn take_hold(event: PointerEvent) {
    if event.button == 0 and @pointer is none { @pointer = event.id }
    aim(event)
  }

  fn aim(event: PointerEvent) {
    if @pointer != event.id { return }
    controls.aim_at(floor_under(at(event.x, event.y) * (picture_width / event.width)))
  }

  fn release(event: PointerEvent) {
    if @pointer == event.id { @pointer = none }
  }

  <GuardedCanvas
    class="house"
    role="img"
    aria-label={words.picture_summary(play.game)}
    class.aiming={controls.can_aim}
    on.mount={await animate(element)}
    on.press={take_hold(value)}
    on.pointermove={aim(event)}
    on.pointerup={release(event)}
    on.pointercancel={release(event)}
  />
}
