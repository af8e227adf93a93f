// The dusty floor. A trail is drawn by copying the clean floor back over the dust.
import browser
import random
import ../rules/game { Game }
import ../rules/house { Plan, depth, width }
import ../rules/houses { House }
import ../rules/vector { Vector, at }
import ./camera { picture_height, picture_width, project, sharpness }
import ./floor { paint_floors, paint_room_names }
import ./pen { Pen, box, line, new_layer, on_floor, show_layer, trace_line, was_wiped }

const trail_width = 4.5
const earlier_trail_width = 3.0
const ridge_color = "#e2d2b0"

// A trail has 60 points to a second.
const points_between_arrows = 45

pub type Ground {
  clean: Pen,
  polish: CanvasPattern,
  pub readonly dusty: Pen,

  // What it shows so far. `traced` counts the points of the latest visit's trail.
  house: House,
  game_number: Int,
  visits: Int = 0,
  traced: Size = 0,
}

pub fn Ground.new(game: Game, game_number: Int) -> Ground {
  clean = new_layer()
  paint_floors(clean, game.plan)
  paint_room_names(clean, game.plan)
  polish = clean.create_pattern(clean.canvas, "no-repeat") else panic("the floor has been painted")
  var ground = Ground { clean, polish, dusty: new_layer(), house: game.house, game_number }
  ground.settle_dust(game)
  ground
}

// Adds whatever has happened since the last call.
pub fn Ground.catch_up(edit self, game: Game, game_number: Int) {
  if game.house != @house or was_wiped(@clean) or was_wiped(@dusty) {
    self = Ground(game, game_number)
  }

  if game.visits.size != @visits or game_number != @game_number { @settle_dust(game) }
  @game_number = game_number

  visit = game.visits.last() else return
  for last in max(@traced, 1)..visit.trail.size { @plow(visit.trail[..=last]) }
  @traced = visit.trail.size
}

// Adds the latest trail's last step. It has pale ridges, which show which line lies on top where
// it crosses itself, and arrowheads, which show the way that it went.
fn Ground.plow(self, trail: [Vector]) {
  @dusty.line_cap = :butt
  line(@dusty, ridge_color, trail_width + 3.0, last_points(trail, 3).map(point => project(point)))
  @dusty.line_cap = :round
  @sweep(last_points(trail, 12), trail_width, 1.0)

  // An arrowhead waits until the tip has moved on, or the next steps would rub it out.
  if trail.size % points_between_arrows == 0 {
    behind = last_points(trail, 14)
    paint_arrowhead(@dusty, project(behind[1]), project(behind[2]) - project(behind[0]))
  }
}

fn last_points(trail: [Vector], count: Int) -> [Vector] { trail[max(trail.size - count, 0)..] }

fn paint_arrowhead(pen: Pen, place: Vector, heading: Vector) {
  forward = heading.direction() * 7.0
  side = forward.turned_right() * 0.85
  trace_line(pen, [place + forward, place - forward + side, place - forward - side])
  pen.close_path()
  pen.fill_style = "#3a2110"
  pen.fill()
  pen.stroke_style = ridge_color
  pen.line_width = 1.5
  pen.stroke()
}

// Some dust has settled again on the earlier trails, so the latest stands out.
fn Ground.settle_dust(edit self, game: Game) {
  @dusty.clear_rect(0, 0, picture_width, picture_height)
  show_layer(@dusty, @clean)
  paint_dust(@dusty, game.plan)
  for visit in game.visits[..max(game.visits.size - 1, 0)] {
    @sweep(visit.trail, earlier_trail_width, 0.35)
  }

  (@visits, @traced) = (game.visits.size, 0)
}

fn Ground.sweep(self, trail: [Vector], breadth: F64, strength: F64) {
  pen = @dusty
  pen.save()

  // The pattern is in the canvas's own pixels.
  pen.reset_transform()
  trace_line(pen, trail.map(point => project(point) * sharpness))
  pen.line_width = breadth * sharpness
  pen.stroke_style = @polish
  pen.global_alpha = strength
  pen.stroke()
  pen.restore()
}

fn paint_dust(pen: Pen, plan: Plan) {
  var rng = random.new(2)
  on_floor(pen, () => {
    box(pen, "rgb(238 224 200 / 0.36)", 0.0, 0.0, width, depth)
    for _ in 0..7000 {
      (speck, size) = (at(rng.float() * width, rng.float() * depth), 0.5 + rng.float())
      box(pen, "rgb(255 246 228 / 0.3)", speck.x, speck.y, size, size)
    }
  })

  paint_room_names(pen, plan)
}
