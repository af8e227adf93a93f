import browser
import math { tau }
import ../rules/house { Furniture }
import ../rules/vector { Vector, at, from_angle }
import ./camera { foreshorten, project }
import ./pen { Pen, disc, drum, oval, shadow }

pub fn paint_furniture(pen: Pen, piece: Furniture) {
  (center, radius) = (piece.position, piece.kind.radius)
  disc(pen, shadow, center + at(5.0, 4.0), radius + 1.0)
  match piece.kind {
    :tea_table => paint_tea_table(pen, center, radius)
    :fern => paint_fern(pen, center, radius)
    :barrel => paint_barrel(pen, center, radius)
  }
}

fn paint_tea_table(pen: Pen, center: Vector, radius: F64) {
  drum(pen, "#56789b", center, radius, 0.0, 20.0)
  drum(pen, "#d8cdb6", center, radius, 13.0, 20.0)
  disc(pen, "#f8f1e0", center, radius, height: 20.0)
  for saucer in [center + at(-15.0, 9.0), center + at(16.0, 7.0)] {
    disc(pen, "#a9c1d8", saucer, 6.5, height: 20.0)
    drum(pen, "#ffffff", saucer, 3.8, 21.0, 25.0)
    disc(pen, "#8a4f22", saucer, 2.8, height: 25.0)
  }

  pot = project(center + at(0.0, -7.0), height: 27.0)
  oval(pen, "#3f6690", pot + at(9.0, -2.0), 5.0, 1.8, turn: -0.7)
  oval(pen, "#3f6690", pot, 8.5, 7.5)
  oval(pen, "#7fa3c8", pot + at(0.0, -3.5), 4.5, 2.8)
  oval(pen, "#f8f1e0", pot + at(0.0, -5.0), 1.5, 1.5)
}

fn paint_fern(pen: Pen, center: Vector, radius: F64) {
  drum(pen, "#a04e2c", center, radius, 0.0, 16.0)
  disc(pen, "#cf7646", center, radius, height: 16.0)
  disc(pen, "#33200f", center, radius - 3.5, height: 16.0)
  for tier, color in ["#2f6338", "#47884a", "#74ad5c"] {
    reach = 13.0 - 3.5 * F64(tier)
    for leaf in 0..8 {
      offset = foreshorten(from_angle(tau * F64(leaf) / 8.0 + F64(tier) * 0.4) * reach)
      middle = project(center, height: 22.0 + 6.0 * F64(tier)) + offset
      oval(pen, color, middle, offset.length(), 3.3, turn: offset.angle())
    }
  }
}

fn paint_barrel(pen: Pen, center: Vector, radius: F64) {
  for band in 0..5 {
    color = if band % 2 == 0 { "#8a5a2b" } else { "#46413f" }
    low = F64(band / 2 * 11 + band % 2 * 8)
    drum(pen, color, center, radius, low, 29.0)
  }

  disc(pen, "#b98444", center, radius, height: 29.0)
  disc(pen, "#4d2f14", center, radius - 3.0, height: 29.0)
  for apple in 0..7 {
    offset = from_angle(tau * F64(apple) / 6.0) * (if apple == 6 { 0.0 } else { 11.0 })
    place = project(center + offset, height: 31.0)
    oval(pen, if apple % 3 == 1 { "#a9b544" } else { "#c8402f" }, place, 5.6, 5.3)
    oval(pen, "rgb(255 255 255 / 0.4)", place - at(1.8, 1.8), 1.5, 1.2)
  }
}
