// The house is seen from above and a little in front, with no perspective. The picture's unit is a
// millimeter across the floor.
import ../rules/vector { Vector, at }

pub const picture_width = 840.0
pub const picture_height = 664.0

// The canvas has this many pixels to a unit, which keeps it sharp on most screens.
pub const sharpness = 2.0

// Where the back left corner of the floor appears.
pub const origin = at(20.0, 58.0)

// How much a length shrinks if it runs toward the player, and if it stands upright.
pub const depth_scale = 0.84
pub const height_scale = 0.66

// Where a point appears that's `height` above the floor.
pub fn project(point: Vector, height: F64 = 0.0) -> Vector { origin + foreshorten(point, height) }

// The same for an offset from some other point.
pub fn foreshorten(offset: Vector, height: F64 = 0.0) -> Vector {
  at(offset.x, offset.y * depth_scale - height * height_scale)
}

// The point on the floor that appears at `place`.
pub fn floor_under(place: Vector) -> Vector {
  at(place.x - origin.x, (place.y - origin.y) / depth_scale)
}

expect floor_under(project(at(120.0, 500.0))).distance_to(at(120.0, 500.0)) < 1e-9
