// The canvas, and the loop that keeps it up to date.
import browser
import ../paint/ground { Ground }
import ../paint/pen { pen_for }
import ../paint/scene { paint_scene }
import ../play

// A hidden tab gets no frames, and the top should still be there when the player comes back.
const longest_frame_ms = 250.0

fn animate(canvas: HTMLCanvasElement) {
  pen = pen_for(canvas) else return
  var ground = Ground(play.game)
  var last_frame = await Window.next_frame()
  loop {
    ground.catch_up(play.game)
    paint_scene(pen, ground.dusty, play.game, play.launch)
    now = await Window.next_frame()
    play.pass_time(min(now - last_frame, longest_frame_ms) / 1000.0)
    last_frame = now
  }
}

pub view Board() {
  <canvas role="img" aria-label="The house" on.mount={await animate(element)}></canvas>
}
