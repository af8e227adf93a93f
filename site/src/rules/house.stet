// The plan of a house. Rooms tile the floor, and there's a wall wherever a room ends, apart from
// its doorways.
import ./vector { Vector, at }

// In millimeters. Every house stands on the same board, and is entered from the same doorstep.
pub const width = 800.0
pub const depth = 680.0
pub const doorstep = at(400.0, 636.0)
pub const door_width = 104.0
pub const wall_radius = 6.0
pub const basket_radius = 40.0

pub type Flooring = oak | walnut | cherry | tiles | slate

pub data Room { name: Text, left: F64, back: F64, right: F64, front: F64, flooring: Flooring }

pub table Furnishing | radius: F64 {
  tea_table          | 30.0
  fern               | 19.0
  barrel             | 21.0
}

pub data Furniture { kind: Furnishing, position: Vector }

// Where a pin is set up. A black pin has a negative value.
pub data Spot { position: Vector, value: Int }

pub data Plan {
  rooms: List<Room>,
  doors: List<Vector>,
  furniture: List<Furniture>,
  spots: List<Spot>,
  basket: Vector,
}

// All that's within `radius` of a line. Something round is a wall whose two ends are the same.
pub data Wall { from: Vector, to: Vector, radius: F64 = wall_radius }

pub fn Room.has(self, point: Vector) -> Bool {
  @left <= point.x < @right and @back <= point.y < @front
}

pub fn Plan.room_at(self, point: Vector) -> read Room? {
  @rooms.first_where(room => room.has(point))
}

// Each inside wall is the back or the left side of just one room, so none is listed twice.
pub fn Plan.walls(self) -> List<Wall> {
  var walls: List<Wall> = [
    Wall { from: at(width, 0.0), to: at(width, depth) },
    Wall { from: at(0.0, depth), to: at(width, depth) },
  ]

  for room in @rooms {
    corner = at(room.left, room.back)
    walls.append(@cut_doorways(Wall { from: corner, to: at(room.right, room.back) }))
    walls.append(@cut_doorways(Wall { from: corner, to: at(room.left, room.front) }))
  }

  walls
}

fn Plan.cut_doorways(self, wall: Wall) -> List<Wall> {
  half_door = (wall.to - wall.from).direction() * (door_width / 2.0)
  doors = @doors.filter(door => wall.gap_to(door) < 0.0)
  var pieces = List<Wall>(), from = wall.from
  for door in doors.sorted_by(door => door.distance_to(wall.from)) {
    pieces.push(Wall { from, to: door - half_door })
    from = door + half_door
  }

  pieces.push(Wall { from, to: wall.to })
  pieces
}

pub fn Plan.is_doorpost(self, point: Vector) -> Bool {
  @doors.any(door => door.distance_to(point).is_near(door_width / 2.0, 0.01))
}

// All that a top can brush against: the walls, the furniture and the chinchilla's basket.
pub fn Plan.obstacles(self) -> List<Wall> {
  @walls()
    + @furniture.map(piece => round_wall(piece.position, piece.kind.radius))
    + [round_wall(@basket, basket_radius)]
}

fn round_wall(center: Vector, radius: F64) -> Wall { Wall { from: center, to: center, radius } }

fn Wall.nearest_point(self, point: Vector) -> Vector {
  span = @to - @from
  along = (point - @from).dot(span) / max(span.dot(span), 1.0)
  @from + span * along.clamp(0.0, 1.0)
}

// How far a point is from the wall's face. This is negative inside the wall.
pub fn Wall.gap_to(self, point: Vector) -> F64 {
  @nearest_point(point).distance_to(point) - @radius
}

// Where a disc touches a wall, and the direction of length 1 in which the wall faces there.
pub data Contact { point: Vector, outward: Vector }

// The contact with the wall that a disc is deepest in. Where two walls meet in a line, the other
// would seem to face askew.
pub fn find_contact(walls: [Wall], center: Vector, radius: F64) -> Contact? {
  // No wall is overlooked, unless the disc is in it by a millionth of a millimeter or less.
  claim if any wall in walls { wall.gap_to(center) < radius - 1e-6 } { result is not none }
  claim if every wall in walls { wall.gap_to(center) >= radius - 1e-6 } { result is none }

  wall = try walls.min_by(wall => wall.gap_to(center))
  if wall.gap_to(center) >= radius - 1e-6 { return none }
  nearest = wall.nearest_point(center)
  outward = (center - nearest).direction()
  Contact { point: nearest + outward * wall.radius, outward }
}
