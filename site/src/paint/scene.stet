// Puts the whole picture together.
import browser
import ../rules/game { Game }
import ../rules/house { Furniture, Wall }
import ../rules/launch { Launch }
import ../rules/motion { tick_seconds }
import ../rules/vector { Vector }
import ./camera { picture_height, picture_width }
import ./chinchilla { Mood, paint_chinchilla }
import ./furniture { paint_furniture }
import ./guide { paint_path, paint_spin_arrow }
import ./pen { Pen, show_layer }
import ./skittles { paint_pin, paint_spot }
import ./spinner { Pose, paint_top }
import ./walls { paint_doorpost, paint_wall }

// Something that stands on the floor, and so can hide what's behind it.
type Thing = wall(Wall) | doorpost(Vector) | furniture(Furniture) | chinchilla(Vector) | top(Pose)

pub fn paint_scene(pen: Pen, ground: Pen, game: Game, launch: Launch, path: [Vector]) {
  pen.clear_rect(0, 0, picture_width, picture_height)
  show_layer(pen, ground)
  for pin in game.rack.pins { paint_spot(pen, pin) }
  if game.phase() == :aiming {
    paint_spin_arrow(pen, launch.spin)
    paint_path(pen, path)
  }

  seconds = F64(game.clock) * tick_seconds
  for thing in things_in(game).sorted_by(thing => thing.depth()) {
    match thing {
      :wall(wall) => paint_wall(pen, game.plan, wall)
      :doorpost(position) => paint_doorpost(pen, position)
      :furniture(piece) => paint_furniture(pen, piece)
      :chinchilla(basket) => paint_chinchilla(pen, basket, mood_in(game), seconds)
      :top(pose) => paint_top(pen, pose)
    }
  }

  // The player aims by these, so they go over anything else, even if that's in front of them.
  for pin in game.rack.pins.sorted_by(pin => pin.position().y) { paint_pin(pen, pin, game.clock) }
  if game.phase() == :aiming { paint_top(pen, Pose.ready(launch, game.clock)) }
}

fn things_in(game: Game) -> List<Thing> {
  var things = List<Thing>()
  for wall in game.plan.walls() {
    things.push(:wall(wall))
    for end in [wall.from, wall.to] {
      if game.plan.is_doorpost(end) { things.push(:doorpost(end)) }
    }
  }

  for piece in game.plan.furniture { things.push(:furniture(piece)) }
  things.push(:chinchilla(game.plan.basket))
  if game.visits.last() is some(visit) { things.push(:top(Pose.during(visit, game.clock))) }
  things
}

// She opens one eye when a top comes close, but that costs nothing.
fn mood_in(game: Game) -> Mood {
  if game.is_chinchilla_awake() { return :awake }
  visit = game.visits.last() else return :asleep
  is_near = visit.position.distance_to(game.plan.basket) < 130.0
  if is_near and not visit.is_over() { :stirring } else { :asleep }
}

// Things are painted from the back to the front. A side wall comes just after the wall that it
// starts from, and a doorpost just after its own wall.
fn Thing.depth(self) -> F64 {
  match self {
    :wall(wall) => wall.from.y + (if wall.from.y == wall.to.y { 0.0 } else { 0.1 })
    :doorpost(position) => position.y + 0.2
    :furniture(piece) => piece.position.y
    :chinchilla(basket) => basket.y
    :top(pose) => pose.center.y
  }
}
