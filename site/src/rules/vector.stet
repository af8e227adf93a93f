// A place or a direction on the floor, in millimeters. x runs to the right, and y runs down the
// screen, toward the player.
pub data Vector { x: F64 = 0.0, y: F64 = 0.0 }
pub Vector is vector

pub fn at(x: F64, y: F64) -> Vector { Vector { x, y } }

// A direction of length 1. Angles are in radians, clockwise from the right.
pub fn from_angle(angle: F64) -> Vector { at(angle.cos(), angle.sin()) }

pub fn Vector.angle(self) -> F64 { @y.atan2(@x) }

pub fn Vector.dot(self, other: Vector) -> F64 { @x * other.x + @y * other.y }

pub fn Vector.length(self) -> F64 { @dot(self).sqrt() }

pub fn Vector.distance_to(self, other: Vector) -> F64 { (other - self).length() }

// A vector with no length has no direction of its own, so it's taken to point up the screen.
pub fn Vector.direction(self) -> Vector {
  length = @length()
  if length < 1e-9 { at(0.0, -1.0) } else { self / length }
}

// A quarter turn clockwise.
pub fn Vector.turned_right(self) -> Vector { at(-@y, @x) }
