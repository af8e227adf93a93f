// The pins of one game, and the points that they've given.
import ./house { Spot, Wall, find_contact }
import ./motion { tick_seconds }
import ./vector { Vector }

// In millimeters. A pin takes up more of the floor once it's lying down.
pub const standing_radius = 9.0
pub const lying_radius = 15.0

// How fast the floor slows a skidding pin, in millimeters a second each second.
const friction = 420.0

// A skidding pin that's slower than this can't knock another down, or wake anyone.
const harmless_speed = 45.0

// A pin that has been knocked down. `heading` is the angle at which it lies.
pub data Fall { tick: Int, position: Vector, velocity: Vector, heading: F64 }

pub data Pin { spot: Spot, fall: Fall? = none }

pub fn Pin.is_down(self) -> Bool { @fall is not none }

// It's standing, or lying with no speed left to carry it anywhere.
pub spec fn Pin.is_still(self) -> Bool {
  if @fall is some(fall) { fall.velocity == Vector {} } else { true }
}

// It's down, and on its way toward a point.
pub spec fn Pin.is_heading_for(self, point: Vector) -> Bool {
  @fall is some(fall) and fall.velocity.dot(point - fall.position) > 0.0
}

pub type Rack { pub readonly pins: List<Pin>, pub readonly points: Int }
  // Each pin that's down has counted once, and no pin that's standing has counted at all.
  claim @points == @pins.sum(pin => if pin.is_down() { pin.spot.value } else { 0 })

pub fn Rack.new(spots: [Spot]) -> Rack {
  claim result.points == 0 and result.pins.all(pin => not pin.is_down())

  Rack { pins: spots.map(spot => Pin { spot }), points: 0 }
}

// No pin has stood up again or changed its value, so none can count a second time.
pub spec fn Rack.follows(self, earlier: Rack) -> Bool {
  @pins.size == earlier.pins.size and every i in 0..@pins.size {
    @pins[i].spot.value == earlier.pins[i].spot.value
      and (@pins[i].is_down() or not earlier.pins[i].is_down())
  }
}

// Another pin is near enough to crash into this one, which takes 15 + 9 + 0.5 mm.
pub spec fn Rack.has_other_pin_at(self, index: Int) -> Bool {
  require 0 <= index < @pins.size

  any i, other in @pins {
    i != index and other.position().distance_to(@pins[index].position()) < 24.5
  }
}

// Sends a pin skidding. Returns true if it was standing, and so has only now counted.
pub fn Rack.knock(edit self, index: Int, velocity: Vector, tick: Int) -> Bool {
  require 0 <= index < @pins.size
  claim result == not (old @pins)[index].is_down() and @pins[index].is_down()
  claim @points == old @points + (if result { @pins[index].spot.value } else { 0 })
  claim @follows(old self)

  edit pin = @pins[index]
  if edit pin.fall is some(fall) {
    fall.velocity = velocity
    return false
  }

  pin.fall = Fall { tick, position: pin.spot.position, velocity, heading: velocity.angle() }
  @points += pin.spot.value
  true
}

// Moves the fallen pins on by one tick.
pub fn Rack.skid(edit self, walls: [Wall]) {
  claim @follows(old self) and @points == old @points
  claim every i, pin in old @pins {
    if pin.is_still() { identical(@pins[i], pin) }
  }

  claim every i, pin in old @pins {
    @pins[i].is_down() == pin.is_down() and identical(@pins[i].spot, pin.spot)
  }

  for edit pin in @pins {
    if edit pin.fall is some(fall) { fall.skid(walls) }
  }
}

// The same, for claims, which can't edit.
pub fn Rack.skidded(self, walls: [Wall]) -> Rack {
  var rack = self
  rack.skid(walls)
  rack
}

// Stops each pin just where it is, however fast it was going.
pub fn Rack.halt(edit self) {
  claim @follows(old self) and @points == old @points
  claim every i, pin in @pins {
    pin.is_still() and identical(pin.position(), (old @pins)[i].position())
  }

  claim every i, pin in old @pins { @pins[i].is_down() == pin.is_down() }

  for edit pin in @pins {
    if edit pin.fall is some(fall) { fall.velocity = Vector {} }
  }
}

// One tick across an open floor.
fn Fall.slide(edit self) {
  speed = @velocity.length()
  @velocity = @velocity.direction() * max(speed - friction * tick_seconds, 0.0)
  @position += @velocity * tick_seconds

  // A pin is heavier at one end, so it swings round as it slides.
  @heading += speed * tick_seconds / 70.0
}

fn Fall.skid(edit self, walls: [Wall]) {
  if @velocity.length() == 0.0 { return }
  start = @position
  @slide()
  if find_contact(walls, @position, lying_radius) is some(contact) {
    @position = contact.point + contact.outward * lying_radius
    @velocity -= contact.outward * (1.5 * min(@velocity.dot(contact.outward), 0.0))
  }

  // Pushed out of one wall and well into another, it's wedged, and goes no further.
  if find_contact(walls, @position, lying_radius - 5.0) is not none {
    (@position, @velocity) = (start, Vector {})
  }
}

pub fn Pin.position(self) -> Vector { @fall?.position else @spot.position }

pub fn Pin.radius(self) -> F64 {
  if @is_down() { lying_radius } else { standing_radius }
}

// Whether this pin is skidding into something round, fast enough to matter.
pub fn Pin.crashes_into(self, center: Vector, radius: F64) -> Bool {
  claim if @is_still() { not result }
  claim result
    == (@fall is some(fall)
      and fall.velocity.length() > 45.0
      and @position().distance_to(center) < radius + 15.0 + 0.5)

  fall = @fall else return false
  fall.crashes_into(center, radius)
}

// Whether the next tick will carry it into something round. This has to be asked beforehand of a
// thing that it bounces off, since a bounce takes away much of its speed.
pub fn Pin.is_about_to_crash_into(self, center: Vector, radius: F64) -> Bool {
  claim if @is_still() { not result }

  var fall = @fall else return false
  if fall.velocity.length() == 0.0 { return false }
  fall.slide()
  fall.crashes_into(center, radius)
}

fn Fall.crashes_into(self, center: Vector, radius: F64) -> Bool {
  @velocity.length() > harmless_speed
    and @position.distance_to(center) < radius + lying_radius + 0.5
}

// The velocity that a skidding pin gives to the standing pin at `index`, if one has run into it.
pub fn Rack.crash_at(self, index: Int) -> Vector? {
  require 0 <= index < @pins.size
  claim (result is not none)
    == (not @pins[index].is_down()
      and @pins.any(pin => pin.crashes_into(@pins[index].position(), 9.0)))
  claim if result is not none { @has_other_pin_at(index) }

  target = @pins[index]
  if target.is_down() { return none }
  culprit = try @pins.first_where(pin => pin.crashes_into(target.position(), standing_radius))
  fall = try culprit.fall
  (target.position() - fall.position).direction() * (fall.velocity.length() * 0.7)
}
