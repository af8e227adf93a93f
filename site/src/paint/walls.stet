// The walls are low, as in a doll's house with its roof off. Only the back one is full height.
import browser
import ../rules/house { Flooring, Plan, Room, Wall, depth, doorstep, wall_radius, width }
import ../rules/vector { Vector, at }
import ./camera { project }
import ./pen { Pen, box, disc, drum, moved_to, oval }

const wall_height = 26.0
const back_wall_height = 68.0
const pale_wood = "#ecd3a2"
const shaded_wood = "#a9793f"

table wallpaper(flooring: Flooring) -> Str {
  :oak    => "#7f9f86"
  :walnut => "#c98f92"
  :cherry => "#d9b25f"
  :tiles  => "#d98a5c"
  :slate  => "#8ea3bd"
}

// Each wall runs from the left to the right, or from the back to the front.
pub fn paint_wall(pen: Pen, plan: Plan, wall: Wall) {
  if wall.from.y != wall.to.y { return paint_side_wall(pen, wall) }
  height = if wall.from.y == 0.0 { back_wall_height } else { wall_height }
  if plan.room_at(wall.from + at(1.0, 1.0)) is some(room) {
    paint_face(pen, wall, room, height)
  } else {
    paint_house_front(pen)
  }

  paint_wall_top(pen, wall, height)
}

fn paint_side_wall(pen: Pen, wall: Wall) {
  corner = project(wall.to + at(-wall_radius, wall_radius), height: wall_height)
  floor = project(wall.to + at(0.0, wall_radius))
  box(pen, shaded_wood, corner.x, corner.y, 2.0 * wall_radius, floor.y - corner.y)
  paint_wall_top(pen, wall, wall_height)
}

fn paint_wall_top(pen: Pen, wall: Wall, height: F64) {
  from = project(wall.from - at(wall_radius, wall_radius), height: height)
  to = project(wall.to + at(wall_radius, wall_radius), height: height)
  box(pen, pale_wood, from.x, from.y, to.x - from.x, to.y - from.y)
}

fn paint_face(pen: Pen, wall: Wall, room: Room, height: F64) {
  // A low wall's face stops short of each end, where another wall may cross it.
  inset = if height == wall_height { wall_radius } else { -wall_radius }
  from = project(wall.from + at(inset, wall_radius), height: height)
  to = project(wall.to + at(-inset, wall_radius))
  (length, rise) = (to.x - from.x, to.y - from.y)
  box(pen, wallpaper(room.flooring), from.x, from.y, length, rise)
  for stripe in 0..(length / 10.0).to_int_clamped() {
    box(pen, "rgb(255 250 235 / 0.2)", from.x + 3.0 + F64(stripe) * 10.0, from.y, 4.0, rise)
  }

  box(pen, "rgb(40 20 5 / 0.25)", from.x, from.y, length, 2.0)
  box(pen, "#5a371c", from.x, to.y - 3.5, length, 3.5)
  if height == back_wall_height {
    windows = max((length / 200.0).to_int_clamped(), 2)
    for i in 1..=windows {
      paint_window(pen, from + at(length * F64(i) / F64(windows + 1), 8.0))
    }
  }
}

fn paint_window(pen: Pen, top_center: Vector) {
  moved_to(pen, top_center, () => {
    box(pen, "#fbf1da", -16.0, 0.0, 32.0, 26.0)
    for x in [-13.5, 1.0] {
      box(pen, "#2d4a78", x, 2.5, 12.5, 9.5)
      box(pen, "#4f6f9c", x, 14.0, 12.5, 9.5)
    }

    oval(pen, "#fff3c4", at(8.0, 6.0), 0.9, 0.9)
    box(pen, "#5a371c", -19.0, 26.0, 38.0, 2.0)
  })
}

// The outside of the front wall, which goes on down to the table that the house stands on.
fn paint_house_front(pen: Pen) {
  corner = project(at(-wall_radius, depth + wall_radius), height: wall_height)
  length = width + 2.0 * wall_radius
  box(pen, "#7c4a24", corner.x, corner.y, length, 38.0)
  for board in 0..4 {
    box(pen, "#683c1b", corner.x, corner.y + F64(board) * 9.0, length, 1.2)
  }

  box(pen, "#4a2a12", corner.x, corner.y + 34.0, length, 4.0)
  moved_to(pen, at(project(doorstep).x, corner.y), () => {
    box(pen, pale_wood, -19.0, 0.0, 38.0, 34.0)
    box(pen, "#9c2f28", -15.0, 3.0, 30.0, 31.0)
    for x in [-11.0, 2.0] { box(pen, "#7e231e", x, 7.0, 9.0, 22.0) }
    oval(pen, "#f0c863", at(12.5, 19.0), 1.7, 1.7)
  })
}

pub fn paint_doorpost(pen: Pen, position: Vector) {
  drum(pen, shaded_wood, position, wall_radius + 0.5, 0.0, wall_height + 3.0)
  disc(pen, "#f8e6bf", position, wall_radius + 0.5, height: wall_height + 3.0)
  disc(pen, "#b9853d", position, 2.6, height: wall_height + 4.0)
}
