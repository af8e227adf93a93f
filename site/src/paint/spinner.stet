// Draws the top as a stack of discs along its leaning axis.
import browser
import math { tau }
import ../rules/house { doorstep }
import ../rules/launch { Launch }
import ../rules/motion { tick_seconds }
import ../rules/top { Tip, rim_height, rim_radius }
import ../rules/vector { Vector, at, from_angle }
import ../rules/visit { Visit }
import ./camera { foreshorten, project }
import ./pen { Pen, disc, line, oval, shadow }

// `center` is under the middle of the rim. `turn` is how far the top has spun, in radians.
pub data Pose { tip: Tip, center: Vector, tilt: F64, wobble: F64, turn: F64 }

// On the doorstep it turns slowly, to show which way it's going to spin.
pub fn Pose.ready(launch: Launch, clock: Int) -> Pose {
  turn = F64(launch.spin.sign * clock) * tick_seconds * 1.5
  Pose { tip: launch.tip, center: doorstep, tilt: 0.0, wobble: 0.0, turn }
}

// It's shown spinning far slower than a real top, which a screen would turn into a flicker. Once
// its rim is down, it rolls a little further round and comes to rest.
pub fn Pose.during(visit: Visit, clock: Int) -> Pose {
  sign = F64(visit.top.spin.sign)
  turn = sign * 520.0 * eased(visit.ticks, 22.0)
  roll = if visit.is_over() { sign * 2.6 * eased(clock - visit.last_tick, 0.35) } else { 0.0 }
  Pose {
    tip: visit.top.tip,
    center: visit.position,
    tilt: visit.tilt(),
    wobble: visit.wobble + roll,
    turn,
  }
}

// Rises from 0 toward 1, and gets most of the way there in `seconds`.
fn eased(ticks: Int, seconds: F64) -> F64 { 1.0 - (-F64(ticks) * tick_seconds / seconds).exp() }

// A tip's button has its bright color too.
pub data Colors { bright: Literal, deep: Literal }

pub table colors_for(tip: Tip) -> Colors {
  :needle => Colors { bright: "#2f8fe0", deep: "#174c85" }
  :bead   => Colors { bright: "#ea3d31", deep: "#8e1c17" }
  :cork   => Colors { bright: "#23a862", deep: "#11603a" }
}

pub fn paint_top(pen: Pen, pose: Pose) {
  (radius, rim, colors) = (F64(rim_radius), F64(rim_height), colors_for(pose.tip))
  disc(pen, shadow, pose.center + at(5.0, 5.0), radius)
  disc(pen, shadow, pose.foot(), 6.0)
  for slice in 0..rim_height {
    height = F64(slice)
    pose.paint_disc(pen, height, 1.5 + (radius - 3.0) * (height / rim).pow(1.5), "#b9853d")
  }

  for slice in 0..6 { pose.paint_disc(pen, rim + F64(slice), radius, colors.deep) }
  pose.in_plane(pen, rim + 6.0, () => paint_face(pen, pose.turn, colors))
  for slice in 0..4 {
    pose.paint_disc(pen, rim + 7.0 + F64(slice), 6.0 - F64(slice), "#d9a441")
  }

  handle = [pose.on_axis(rim + 10.0), pose.on_axis(rim + 34.0)]
  line(pen, "#4a2a12", 5.5, handle)
  line(pen, "#f3dcae", 3.5, handle)
  oval(pen, colors.deep, handle[1], 4.2, 4.2)
  oval(pen, colors.bright, handle[1] - at(0.7, 0.7), 3.0, 3.0)
}

// A pinwheel of three blades, which shows the way that it turns.
fn paint_face(pen: Pen, turn: F64, colors: Colors) {
  radius = F64(rim_radius)
  oval(pen, colors.bright, Vector {}, radius, radius)
  oval(pen, "#fff6e0", Vector {}, radius - 2.5, radius - 2.5)
  pen.rotate(turn)
  pen.fill_style = colors.bright
  for _ in 0..3 {
    pen.rotate(tau / 3.0)
    pen.begin_path()
    pen.move_to(0, 0)
    pen.quadratic_curve_to(9, -7, radius - 1.0, 0)
    pen.arc(0, 0, radius - 1.0, 0, tau / 6.0)
    pen.quadratic_curve_to(10, 4, 0, 0)
    pen.fill()
  }
}

fn Pose.foot(self) -> Vector {
  @center - from_angle(@wobble) * (F64(rim_height) * @tilt.sin())
}

// Where the point appears that's `distance` up the axis from the tip.
fn Pose.on_axis(self, distance: F64) -> Vector {
  project(@foot() + from_angle(@wobble) * (distance * @tilt.sin()), height: distance * @tilt.cos())
}

// Runs `paint` with the pen in the plane that crosses the axis `distance` from the tip.
fn Pose.in_plane(self, pen: Pen, distance: F64, paint: fn()) {
  toward = from_angle(@wobble)
  downhill = foreshorten(toward * @tilt.cos(), height: -@tilt.sin())
  level = foreshorten(toward.turned_right())
  middle = @on_axis(distance)
  pen.save()
  pen.transform(downhill.x, downhill.y, level.x, level.y, middle.x, middle.y)
  pen.rotate(-@wobble)
  paint()
  pen.restore()
}

fn Pose.paint_disc(self, pen: Pen, distance: F64, radius: F64, color: Str) {
  @in_plane(pen, distance, () => oval(pen, color, Vector {}, radius, radius))
}
