// The pins of one game, and the points that they've given.
import ./house { Spot, Wall, find_contact }
import ./motion { tick_seconds }
import ./vector { Vector }

// In millimeters. A pin takes up more of the floor once it's lying down.
pub const standing_radius = 9.0
pub const lying_radius = 15.0

// How fast the floor slows a skidding pin, in millimeters a second each second.
const friction = 420.0

// A skidding pin that's slower than this can't knock another down, or wake anyone.
const harmless_speed = 45.0

// A skidding pin reaches this much further than its radius. Its place is looked at only once in a
// tick, so without this it could graze something between two looks, and do no harm. Saved games
// and links are scored by playing them, so their scores depend on this figure too.
const skid_margin = 0.5

// A pin that has been knocked down. `heading` is the angle at which it lies.
pub data Fall { tick: Int, position: Vector, velocity: Vector, heading: F64 }

// A pin that has been cleared away is out of the house, and nothing can touch it.
pub type State = standing | lying(Fall) | cleared

pub data Pin { spot: Spot, state: State = :standing }

// It has been toppled, whether or not it's still on the floor.
pub fn Pin.is_down(self) -> Bool { @state is not :standing }

pub fn Pin.is_lying(self) -> Bool { @state is :lying(_) }
pub fn Pin.is_cleared(self) -> Bool { @state is :cleared }

// It isn't lying with any speed left to carry it anywhere.
pub spec fn Pin.is_still(self) -> Bool {
  if @state is :lying(fall) { fall.velocity == Vector {} } else { true }
}

// It's lying, and on its way toward a point.
pub spec fn Pin.is_heading_for(self, point: Vector) -> Bool {
  @state is :lying(fall) and fall.velocity.dot(point - fall.position) > 0.0
}

pub type Rack { pub readonly pins: List<Pin>, pub readonly points: Int }
  // Each pin that's down has counted once, and no pin that's standing has counted at all.
  claim @points == @pins.sum(pin => if pin.is_down() { pin.spot.value } else { 0 })

pub fn Rack.new(spots: [Spot]) -> Rack {
  claim result.points == 0 and result.pins.all(pin => not pin.is_down())
  claim result.pins.size == spots.size
  claim every i, spot in spots { identical(result.pins[i].spot, spot) }

  Rack { pins: spots.map(spot => Pin { spot }), points: 0 }
}

// No pin has stood up again or changed its value, so none can count a second time. None has
// left the house, or come back to it.
pub spec fn Rack.follows(self, earlier: Rack) -> Bool {
  @pins.size == earlier.pins.size and every i in 0..@pins.size {
    @pins[i].spot.value == earlier.pins[i].spot.value
      and (@pins[i].is_down() or not earlier.pins[i].is_down())
      and @pins[i].is_cleared() == earlier.pins[i].is_cleared()
  }
}

// Sends a pin skidding, unless it has been cleared away. Returns true if it was standing, and so
// has only now counted.
pub fn Rack.knock(edit self, index: Int, velocity: Vector, tick: Int) -> Bool {
  require 0 <= index < @pins.size
  claim result == not (old @pins)[index].is_down() and @pins[index].is_down()
  claim @points == old @points + (if result { @pins[index].spot.value } else { 0 })
  claim @follows(old self)

  edit pin = @pins[index]
  if edit pin.state is :lying(fall) { fall.velocity = velocity }
  if pin.is_down() { return false }

  pin.state =
    :lying(Fall { tick, position: pin.spot.position, velocity, heading: velocity.angle() })
  @points += pin.spot.value
  true
}

// Moves the fallen pins on by one tick.
pub fn Rack.skid(edit self, walls: [Wall]) {
  claim @follows(old self) and @points == old @points
  claim every i, pin in old @pins {
    if pin.is_still() { identical(@pins[i], pin) }
  }

  claim every i, pin in old @pins {
    @pins[i].is_down() == pin.is_down() and identical(@pins[i].spot, pin.spot)
  }

  for edit pin in @pins {
    if edit pin.state is :lying(fall) { fall.skid(walls) }
  }
}

// Stops each pin just where it is, however fast it was going.
pub fn Rack.halt(edit self) {
  claim @follows(old self) and @points == old @points
  claim every i, pin in @pins {
    pin.is_still() and identical(pin.position(), (old @pins)[i].position())
  }

  claim every i, pin in old @pins { @pins[i].is_down() == pin.is_down() }

  for edit pin in @pins {
    if edit pin.state is :lying(fall) { fall.velocity = Vector {} }
  }
}

pub fn Rack.has_lying_pins(self) -> Bool {
  claim result == @pins.any(pin => pin.state is :lying(_))

  @pins.any(pin => pin.is_lying())
}

// Takes every lying pin out of the house, and leaves the rest alone.
pub fn Rack.clear_away(edit self) {
  claim @points == old @points and @pins.size == old @pins.size
  claim every i, pin in old @pins {
    identical(@pins[i], if pin.state is :lying(_) { Pin { ..pin, state: :cleared } } else { pin })
  }

  for edit pin in @pins {
    if pin.is_lying() { pin.state = :cleared }
  }
}

// The same pin a tick later, on an open floor.
fn Fall.slid(self) -> Fall {
  speed = @velocity.length()
  velocity = @velocity.direction() * max(speed - friction * tick_seconds, 0.0)

  // A pin is heavier at one end, so it swings round as it slides.
  heading = @heading + speed * tick_seconds / 70.0
  Fall { ..self, position: @position + velocity * tick_seconds, velocity, heading }
}

fn Fall.skid(edit self, walls: [Wall]) {
  if @velocity.length() == 0.0 { return }
  start = @position
  self = @slid()
  if find_contact(walls, @position, lying_radius) is some(contact) {
    @position = contact.point + contact.outward * lying_radius
    @velocity -= contact.outward * (1.5 * min(@velocity.dot(contact.outward), 0.0))
  }

  // Pushed out of one wall and well into another, it's wedged, and goes no further.
  if find_contact(walls, @position, lying_radius - 5.0) is not none {
    (@position, @velocity) = (start, Vector {})
  }
}

// All that's left of a cleared pin is its spot.
pub fn Pin.position(self) -> Vector {
  if @state is :lying(fall) { fall.position } else { @spot.position }
}

pub fn Pin.radius(self) -> F64 {
  if @is_down() { lying_radius } else { standing_radius }
}

// Whether the next tick will carry this pin into something round, fast enough to matter. It has to
// be asked beforehand, since a bounce or the top may change the pin's course within that tick.
pub fn Pin.is_about_to_crash_into(self, center: Vector, radius: F64) -> Bool {
  // The figures are spelled out so that a slip in a constant can't change the claim too.
  claim result
    == (@is_heading_for(center)
      and @state is :lying(fall)
      and fall.slid().velocity.length() > 45.0
      and fall.slid().position.distance_to(center) < radius + 15.0 + 0.5)

  :lying(fall) = @state else return false
  is_approaching = fall.velocity.dot(center - fall.position) > 0.0
  if not is_approaching { return false }
  next = fall.slid()
  next.velocity.length() > harmless_speed
    and next.position.distance_to(center) < radius + lying_radius + skid_margin
}

// Nothing is put down to a pin that's cleared, at rest or on its way elsewhere, however near it is.
pub proof fn only_an_oncoming_pin_crashes(pin: Pin, center: Vector, radius: F64) {
  claim if pin.is_about_to_crash_into(center, radius) {
    pin.is_heading_for(center) and not pin.is_still() and not pin.is_cleared()
  }
}

// The velocity that a skidding pin is about to give to `target`, if that's standing in its way.
pub fn Rack.coming_crash(self, target: Pin) -> Vector? {
  claim (result is not none)
    == (not target.is_down()
      and @pins.any(pin => pin.is_about_to_crash_into(target.spot.position, 9.0)))

  if target.is_down() { return none }
  place = target.spot.position
  culprit = try @pins.first_where(pin => pin.is_about_to_crash_into(place, standing_radius))
  :lying(fall) = culprit.state else return none
  next = fall.slid()
  (place - next.position).direction() * (next.velocity.length() * 0.7)
}
