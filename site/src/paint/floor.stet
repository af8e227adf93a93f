// The floors of the rooms. The same seed is used each time, so a floor always has the same grain.
import browser
import math { pi }
import random { Rng }
import ../rules/house { Plan, Room, Wall, depth, door_width, doorstep, width }
import ../rules/vector { Vector, at }
import ./pen { Pen, box, line, moved_to, on_floor, oval, serif }

pub fn paint_floors(pen: Pen, plan: Plan) {
  var rng = random.new(1)
  on_floor(pen, () => {
    pen.rect(0, 0, width, depth)
    pen.clip()
    for room in plan.rooms { paint_room(pen, room, edit rng) }
    for wall in plan.walls() { paint_shade(pen, wall) }
    paint_doormat(pen)
    for door in plan.doors { paint_runner(pen, plan, door) }
  })
}

fn paint_room(pen: Pen, room: Room, edit rng: Rng) {
  pen.save()
  pen.begin_path()
  pen.rect(room.left, room.back, room.right - room.left, room.front - room.back)
  pen.clip()
  box(pen, "#24140a", room.left, room.back, room.right - room.left, room.front - room.back)
  match room.flooring {
    :oak => paint_boards(pen, room, "28 72%", 29.0, edit rng)
    :walnut => paint_boards(pen, room, "20 56%", 21.0, edit rng)
    :cherry => paint_boards(pen, room, "8 66%", 26.0, edit rng)
    :tiles => paint_tiles(pen, room, ["172 60%", "130 26%"], 21.0, 34.0, edit rng)
    :slate => paint_tiles(pen, room, ["212 44%", "222 34%"], 24.0, 54.0, edit rng)
  }

  pen.restore()
}

// A tint is a hue and a saturation, as CSS writes them.
fn varied(tint: Str, lightness: F64, edit rng: Rng) -> Text {
  "hsl({tint} {lightness + rng.float() * 7.0 - 3.5}%)"
}

const board_width = 24.0

fn paint_boards(pen: Pen, room: Room, tint: Str, lightness: F64, edit rng: Rng) {
  var y = room.back
  while y < room.front {
    var x = room.left - rng.float() * 120.0
    while x < room.right {
      length = 110.0 + rng.float() * 90.0
      box(pen, varied(tint, lightness, edit rng), x, y, length - 0.8, board_width - 0.8)
      for _ in 0..4 {
        (along, across) = (rng.float() * length / 2.0, rng.float() * board_width)
        box(pen, "rgb(30 12 0 / 0.16)", x + along, y + across, length / 2.0, 0.7)
      }

      x += length
    }

    y += board_width
  }
}

fn paint_tiles(pen: Pen, room: Room, tints: [Str], lightness: F64, size: F64, edit rng: Rng) {
  for row in 0..((room.front - room.back) / size).ceil().to_int_clamped() {
    for column in 0..((room.right - room.left) / size).ceil().to_int_clamped() {
      color = varied(tints[(row + column) % tints.size], lightness, edit rng)
      (x, y) = (room.left + F64(column) * size, room.back + F64(row) * size)
      box(pen, color, x, y, size - 0.9, size - 0.9)
    }
  }
}

// The light comes from the back left, so each wall darkens the floor in front and to the right.
fn paint_shade(pen: Pen, wall: Wall) {
  for step in 1..=5 {
    offset = at(1.6, 1.2) * F64(step)
    line(pen, "rgb(15 6 0 / 0.09)", 10.0 + 4.0 * F64(step), [wall.from + offset, wall.to + offset])
  }
}

fn paint_doormat(pen: Pen) {
  oval(pen, "#c79a4a", doorstep, 31.0, 31.0)
  oval(pen, "#6d2320", doorstep, 28.0, 28.0)
  oval(pen, "#c79a4a", doorstep, 19.0, 19.0)
  oval(pen, "#6d2320", doorstep, 17.5, 17.5)
}

// A dark rug runs through each doorway, with an arrow woven into it. A side wall is seen edge on,
// so without one its gap is easily taken for more wall.
fn paint_runner(pen: Pen, plan: Plan, door: Vector) {
  is_side_door = plan.walls().any(wall => wall.from == door + at(0.0, door_width / 2.0))
  moved_to(pen, door, () => {
    // The near doorpost hides some of a side doorway, so the rug lies toward the far one.
    if is_side_door { pen.translate(0, -9) } else { pen.rotate(pi / 2.0) }
    half = if is_side_door { 33.0 } else { 40.0 }
    box(pen, "#c79a4a", -30.0, -half, 60.0, 2.0 * half)
    box(pen, "#4a0d14", -30.0, 3.0 - half, 60.0, 2.0 * half - 6.0)
    for way in [-1.0, 1.0] {
      point = at(21.0 * way, 0.0)
      line(pen, "#e0b257", 3.0, [at(0.0, 0.0), point])
      line(pen, "#e0b257", 3.0, [at(13.0 * way, -8.0), point, at(13.0 * way, 8.0)])
    }
  })
}

pub fn paint_room_names(pen: Pen, plan: Plan) {
  on_floor(pen, () => {
    pen.font = "italic 19px {serif}"
    pen.fill_style = "rgb(255 248 230 / 0.85)"
    for room in plan.rooms {
      place = place_for_name(plan, room, pen.measure_text(room.name).width / 2.0)
      pen.fill_text(room.name, place.x, place.y)
    }
  })
}

// The first place along the room's front or back that nothing is standing near.
fn place_for_name(plan: Plan, room: Room, half_width: F64) -> Vector {
  clutter = plan.spots.map(spot => spot.position + at(0.0, 8.0))
    + plan.furniture.map(piece => piece.position)
    + [plan.basket, doorstep]

  (left, right) = (room.left + 18.0 + half_width, room.right - 18.0 - half_width)
  for y in [room.front - 42.0, room.back + 28.0] {
    for x in [left, right, (left + right) / 2.0, left + 50.0] {
      is_clear = clutter.all(thing => {
        (thing.x - x).abs() > half_width + 24.0 or (thing.y - y).abs() > 38.0
      })

      if is_clear { return at(x, y) }
    }
  }

  at(left, room.front - 42.0)
}
