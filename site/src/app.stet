import browser
import ./paint/floor { paint_floors, paint_room_names }
import ./paint/pen { new_layer, pen_for }
import ./paint/scene { paint_scene }
import ./rules/game { Game }

fn paint(canvas: HTMLCanvasElement) {
  pen = pen_for(canvas) else return
  (game, ground) = (Game(:cottage), new_layer())
  paint_floors(ground, game.plan)
  paint_room_names(ground, game.plan)
  paint_scene(pen, ground, game)
}

view Page() {
  <main class="dark">
    <h1>"The Top Goes Visiting"</h1>
    <canvas role="img" aria-label="The house" on.mount={paint(element)}></canvas>
  </main>
}
