// The top's motion is kept in whole numbers, so that its energy can be accounted for exactly, with
// no rounding to hide a gain in.
import ./vector { Vector, at }

pub const ticks_per_second = 120
pub const tick_seconds = 1.0 / F64(ticks_per_second)

// In thousandths of a millimeter a second.
pub data Velocity { x: Int = 0, y: Int = 0 }

// The way that a surface faces, in thousandths.
pub data Normal { x: Int, y: Int }
  where -1000 <= x <= 1000 and -1000 <= y <= 1000 and (x != 0 or y != 0)

pub type Percent = Int where 0 <= it <= 100

pub fn Velocity.from_vector(vector: Vector) -> Velocity {
  Velocity { x: thousandths(vector.x), y: thousandths(vector.y) }
}

// In millimeters a second.
pub fn Velocity.vector(self) -> Vector { at(F64(@x), F64(@y)) / 1000.0 }

// The unit of energy is chosen to make this the square of the speed.
pub fn Velocity.energy(self) -> Int { @x * @x + @y * @y }

// How fast it's closing on a surface. This is negative if it's moving away.
pub fn Velocity.approach(self, normal: Normal) -> Int { -(@x * normal.x + @y * normal.y) }

// How fast it's sliding along a surface. This is positive in the direction that a clockwise wheel
// would roll, which is to the right along a surface that faces up the screen.
pub fn Velocity.slide(self, normal: Normal) -> Int { @y * normal.x - @x * normal.y }

// The velocity after a plain bounce, which gives back `bounce` percent of the approach.
pub fn Velocity.rebounded(self, normal: Normal, bounce: Percent) -> Velocity {
  claim result.energy() <= @energy()
  claim result.slide(normal) == @slide(normal)

  // Rounding may leave it closing on the surface, but at less than a millimeter a second.
  claim result.approach(normal) < normal.length_squared()

  approach = max(@approach(normal), 0)
  push = approach * (100 + bounce) / 100 / normal.length_squared()
  Velocity { x: @x + push * normal.x, y: @y + push * normal.y }
}

// The velocity after a push along a surface, of about `speed` millimeters a second.
pub fn Velocity.pushed_along(self, normal: Normal, speed: Int) -> Velocity {
  claim result.slide(normal) == @slide(normal) + speed * normal.length_squared()
  claim result.approach(normal) == @approach(normal)

  Velocity { x: @x - speed * normal.y, y: @y + speed * normal.x }
}

pub fn Normal.facing(vector: Vector) -> Normal {
  direction = vector.direction()
  Normal { x: thousandths(direction.x), y: thousandths(direction.y) }
}

pub fn Normal.length_squared(self) -> Int { @x * @x + @y * @y }

fn thousandths(value: F64) -> Int { (value * 1000.0).round().to_int_clamped() }
