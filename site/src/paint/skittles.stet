import browser
import math { pi }
import ../rules/house { Spot }
import ../rules/pins { Pin }
import ../rules/vector { Vector, at, from_angle }
import ../words
import ./camera { foreshorten, project }
import ./pen { Pen, box, disc, label, moved_to, oval, shadow }

const pin_length = 40.0
const ticks_to_fall = 24.0

data Colors { light: Str, dark: Str, band: Str }

table colors_for(value: Int) -> Colors {
  1..=14  => Colors { light: "#fffaf0", dark: "#b9a583", band: "#cf3f34" }
  15..=49 => Colors { light: "#a8dcf5", dark: "#3c7cab", band: "#ffffff" }
  50..=99 => Colors { light: "#ffb3c7", dark: "#bf4a72", band: "#ffffff" }
  100..   => Colors { light: "#ffe680", dark: "#b67a10", band: "#a32a22" }
  else    => Colors { light: "#55505c", dark: "#0d0b10", band: "#ff6a4d" }
}

// The mark that a pin stands on, and its value, which fades once it has been counted.
pub fn paint_spot(pen: Pen, pin: Pin) {
  spot = pin.spot
  color = if spot.value < 0 { "#ffab96" } else { "#fff6dd" }
  pen.global_alpha = if pin.is_down() { 0.35 } else { 1.0 }
  disc(pen, "rgb(255 240 205 / 0.5)", spot.position, 8.0)
  label(
    pen,
    words.number(spot.value),
    project(spot.position) + at(0.0, 18.0),
    17.0,
    color,
    "#33200f",
  )
  pen.global_alpha = 1
}

pub fn paint_pin(pen: Pen, pin: Pin, clock: Int) {
  (progress, heading) = match pin.state {
    :standing => (0.0, Vector {})
    :lying(fall) =>
      (min(F64(clock - fall.tick) / ticks_to_fall, 1.0), lying_direction(fall.heading))
    :cleared => return
  }

  // It tips slowly at first. Standing, it's drawn a little taller than life, to be easy to see.
  tilt = progress * progress * pi / 2.0
  reach = heading * (pin_length * tilt.sin())
  foot = pin.position() - reach * 0.4
  axis = foreshorten(reach, height: 1.35 * pin_length * tilt.cos())

  cast = foreshorten(reach + at(16.0, 9.0) * tilt.cos())
  shadow_center = project(foot + at(2.0, 2.0)) + cast * 0.42
  oval(pen, shadow, shadow_center, cast.length() * 0.5 + 3.0, 6.0, turn: cast.angle())
  moved_to(pen, project(foot, height: 6.0 * progress), () => {
    pen.rotate(axis.angle() + pi / 2.0)
    pen.scale(1, max(axis.length() / pin_length, 0.5))

    // A lying pin may overlap a wall that's as pale as itself, so it has a bolder outline.
    paint_skittle(pen, pin.spot, 0.9 + 0.9 * progress)
  })
}

// A pin that lay straight up the screen would seem to be standing, so each is turned toward a side.
fn lying_direction(heading: F64) -> Vector {
  direction = from_angle(heading)
  at(direction.x, direction.y * 0.35).direction()
}

// Its foot is at the origin, and it points up the screen.
fn paint_skittle(pen: Pen, spot: Spot, outline_width: F64) {
  colors = colors_for(spot.value)
  shine = pen.create_linear_gradient(-9, 0, 9, 0)
  shine.add_color_stop(0.25, colors.light)
  shine.add_color_stop(1, colors.dark)

  pen.begin_path()
  pen.move_to(-5.5, 1)
  pen.bezier_curve_to(-13, -12, -5, -20, -3, -28)
  pen.bezier_curve_to(-11, -44, 11, -44, 3, -28)
  pen.bezier_curve_to(5, -20, 13, -12, 5.5, 1)
  pen.quadratic_curve_to(0, 5, -5.5, 1)
  pen.fill_style = shine
  pen.fill()
  pen.stroke_style = "rgb(35 18 5 / 0.7)"
  pen.line_width = outline_width
  pen.stroke()

  box(pen, colors.band, -3.2, -27.5, 6.4, 2.2)
  box(pen, colors.band, -4.6, -23.6, 9.2, 2.2)
  oval(pen, "rgb(255 255 255 / 0.55)", at(-3.8, -11.0), 1.3, 4.5)
}
