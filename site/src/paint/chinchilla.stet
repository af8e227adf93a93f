import browser
import ../rules/house { basket_radius }
import ../rules/vector { Vector, at, from_angle }
import ./camera { project }
import ./pen { Pen, disc, drum, label, line, moved_to, oval, shadow }

pub type Mood = asleep | stirring | awake

const fur = "#a9abb8"
const dark_fur = "#7e8091"
const pale_fur = "#efeef2"
const pink = "#e7a9ae"
const ink = "#26222c"

pub fn paint_chinchilla(pen: Pen, basket: Vector, mood: Mood, seconds: F64) {
  paint_basket(pen, basket)
  moved_to(pen, project(basket, height: 16.0), () => {
    if mood == :awake { paint_sitting(pen, seconds) } else { paint_lying(pen, mood, seconds) }
  })
}

fn paint_basket(pen: Pen, center: Vector) {
  disc(pen, shadow, center + at(5.0, 4.0), basket_radius + 1.0)
  for row in 0..5 {
    color = if row % 2 == 0 { "#a8742f" } else { "#d3a455" }
    drum(pen, color, center, basket_radius, F64(row) * 3.0, 15.0)
  }

  disc(pen, "#e6bf75", center, basket_radius, height: 15.0)
  disc(pen, "#642a4c", center, basket_radius - 4.5, height: 15.0)
  disc(pen, "#93436f", center, basket_radius - 7.0, height: 13.0)
}

fn paint_lying(pen: Pen, mood: Mood, seconds: F64) {
  breath = (seconds * 2.0).sin()
  oval(pen, dark_fur, at(6.0, -4.0 - breath * 0.6), 24.0, 19.5 + breath)
  oval(pen, fur, at(4.5, -6.0 - breath * 0.8), 21.5, 16.5 + breath)
  paint_tail(pen, at(10.0, 2.0), -0.2, 1.9)

  twitch = if mood == :stirring { (seconds * 22.0).sin() * 0.2 } else { 0.0 }
  moved_to(pen, at(-12.0, 3.0), () => {
    pen.rotate(-0.25)
    paint_head(pen, mood, twitch)
  })

  if mood == :asleep { paint_snores(pen, seconds) }
}

fn paint_sitting(pen: Pen, seconds: F64) {
  paint_tail(pen, at(13.0, -10.0), 1.2, -1.0 + (seconds * 9.0).sin() * 0.15)
  oval(pen, dark_fur, at(0.0, -5.0), 20.0, 21.0)
  oval(pen, pale_fur, at(0.0, -1.0), 12.5, 15.0)
  for side in [-1.0, 1.0] {
    oval(pen, pink, at(side * 9.0, 15.0), 5.0, 2.6)
    oval(pen, fur, at(side * 5.5, -5.0), 5.0, 2.8, turn: side * -0.5)
  }

  moved_to(pen, at(0.0, -24.0), () => {
    pen.rotate((seconds * 3.0).sin() * 0.1)
    paint_head(pen, :awake, 0.0)
  })

  label(pen, "!", at(34.0, -46.0), 28.0, "#ff8468", ink)
}

// A row of tufts along an arc round `center`, from one angle to another.
fn paint_tail(pen: Pen, center: Vector, from: F64, to: F64) {
  for (color, size) in [("#666879", 1.0), ("#c3c4cf", 0.68)] {
    for tuft in 0..9 {
      along = F64(tuft) / 8.0
      radius = (4.5 + 3.5 * (along * 2.4).sin()) * size
      oval(pen, color, center + from_angle(from + (to - from) * along) * 16.0, radius, radius)
    }
  }
}

fn paint_head(pen: Pen, mood: Mood, twitch: F64) {
  for side in [-1.0, 1.0] {
    (ear, turn) = (at(side * 12.5, -15.0), side * 0.5 + twitch)
    oval(pen, dark_fur, ear, 8.5, 11.5, turn: turn)
    oval(pen, pink, ear + at(0.0, 1.0), 5.5, 8.2, turn: turn)
  }

  oval(pen, dark_fur, at(0.5, 0.5), 16.5, 14.0)
  oval(pen, "#c3c4cf", at(0.0, 0.0), 15.5, 13.0)
  oval(pen, pale_fur, at(0.0, 6.5), 9.0, 6.0)
  oval(pen, "#d97f8b", at(0.0, 4.0), 2.4, 1.7)
  for side in [-1.0, 1.0] {
    paint_eye(pen, side, mood == :awake or (mood == :stirring and side > 0.0))
    for droop in [1.0, 6.0, 11.0] {
      line(pen, "rgb(255 255 255 / 0.8)", 0.6, [at(side * 6.0, 6.0), at(side * 25.0, droop)])
    }
  }
}

fn paint_eye(pen: Pen, side: F64, is_open: Bool) {
  eye = at(side * 7.2, -1.5)
  if not is_open {
    return line(
      pen,
      ink,
      1.3,
      [at(-3.0, 0.0), at(-1.2, 1.6), at(1.2, 1.6), at(3.0, 0.0)].map(p => eye + p),
    )
  }

  oval(pen, ink, eye, 3.0, 3.3)
  oval(pen, "#ffffff", eye - at(1.0, 1.1), 1.0, 1.0)
  line(pen, ink, 1.3, [eye + at(side * -3.5, -3.5), eye + at(side * 3.0, -6.0)])
}

fn paint_snores(pen: Pen, seconds: F64) {
  for i in 0..3 {
    rise = (seconds / 4.0 + F64(i) / 3.0).floor_mod(1.0)
    pen.global_alpha = min(min(rise * 6.0, (1.0 - rise) * 3.0), 1.0)
    label(pen, "z", at(8.0 + rise * 30.0, -26.0 - rise * 30.0), 11.0 + rise * 11.0, "#ffffff", ink)
  }

  pen.global_alpha = 1
}
