// What's marked on the floor while the player aims.
import browser
import math { pi }
import ../rules/house { doorstep }
import ../rules/top { Spin }
import ../rules/vector { Vector, from_angle }
import ./pen { Pen, disc, line, on_floor }

// The dots are evenly spaced in time, so a harder throw spreads them out.
pub fn paint_path(pen: Pen, path: [Vector]) {
  for i in 0..path.size by 3 {
    fade = F64(i) / F64(path.size)
    pen.global_alpha = min(3.0 * (1.0 - fade), 1.0)
    disc(pen, "#3a2110", path[i], 4.8 - 1.5 * fade)
    disc(pen, "#ffe9a6", path[i], 3.5 - 1.5 * fade)
  }

  pen.global_alpha = 1
}

// An arrow that arches over the top, the way that it will spin.
pub fn paint_spin_arrow(pen: Pen, spin: Spin) {
  sign = F64(spin.sign)
  arc = List.filled_by(21, i => from_angle(-pi / 2.0 + sign * F64(i - 10) * 0.14))
  outward = arc[20]
  point = doorstep + outward * 46.0
  behind = outward.turned_right() * (-9.0 * sign)
  head = [point + behind + outward * 6.0, point, point + behind - outward * 7.5]
  on_floor(pen, () => {
    for (color, width) in [("#3a2110", 5.5), ("#ffffff", 3.0)] {
      line(pen, color, width, arc.map(direction => doorstep + direction * 46.0))
      line(pen, color, width, head)
    }
  })
}
