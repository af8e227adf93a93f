// What a tick has to do. This is only for claims and tests, which measure `Visit.step` against it,
// so the game must never call it.
//
// The claims about touching spell out their sizes in millimeters, here and in visit.stet and
// pins.stet: 20 for the rim, 9 for a standing pin, 15 for a lying one and 40 for the basket. If
// they used the code's names, a slip in one of those would change the claim too, and go unnoticed.
part of visit

// In these rules, `before` and `rack` are as the tick began, and `after` and `rack_after` as it
// ends. `rolled` is the visit once its top has rolled on, but before it has met anything.

// A pin has to be set going before it moves.
spec fn still_pins_stay(rack: Rack, rack_after: Rack) -> Bool {
  rack_after.pins.size == rack.pins.size and every i, pin in rack.pins {
    if pin.is_still() { identical(rack_after.pins[i].position(), pin.position()) }
  }
}

// A pin falls if the top touches it or another crashes into it, and otherwise it stands.
spec fn pins_fall_when_hit(rack: Rack, rack_after: Rack, rolled: Visit) -> Bool {
  rack_after.pins.size == rack.pins.size and every i, pin in rack.pins {
    rack_after.pins[i].is_down()
      == (pin.is_down()
        or rolled.course().topples(pin)
        or rack.pins.any(other => other.is_about_to_crash_into(pin.spot.position, 9.0)))
  }
}

// The top ends the tick with the kick of each wall that it ran into, and with no other. Toppling a
// pin would deflect it too, but no pin stands that near a wall.
spec fn walls_kick(rolled: Visit, after: Visit, rack: Rack, walls: [Wall]) -> Bool {
  rack.pins.any(pin => rolled.course().topples(pin))
    or identical(after.course(), rolled.course().after_walls(walls))
}

// The top is brushing just if it has rolled into a wall.
spec fn brush_is_noticed(rolled: Visit, after: Visit, walls: [Wall]) -> Bool {
  after.is_brushing == (find_contact(walls, rolled.position, 20.0) is not none)
}

// No brush is free: an upright top that comes up against a wall pays for a kick at once.
spec fn brush_is_paid_for(before: Visit, rolled: Visit, after: Visit) -> Bool {
  if after.is_brushing and not before.is_brushing and not rolled.is_over() {
    after.top.spin_energy < rolled.top.spin_energy
  } else {
    true
  }
}

// She wakes if the top reaches her basket, by itself or pushed by a wall, or a pin crashes into it.
// Otherwise she sleeps on.
spec fn bumps_wake_her(
  before: Visit,
  rolled: Visit,
  after: Visit,
  rack: Rack,
  basket: Vector,
  walls: [Wall],
) -> Bool {
  after.woke_chinchilla
    == (before.woke_chinchilla
      or is_at_basket(rolled.position, basket)
      or is_pushed_into_basket(rolled.position, basket, walls)
      or rack.pins.any(pin => pin.is_about_to_crash_into(basket, 40.0)))
}

// Where a tick would leave the top, if it met nothing.
fn Visit.rolled(self) -> Visit {
  require not @is_over()

  var visit = Visit { ..self, trail: [] }
  visit.roll()
  visit
}

// A top, where it is, and whether it's in the middle of a brush with a wall.
data Course { top: Top, position: Vector, is_brushing: Bool }

fn Visit.course(self) -> Course {
  Course { top: @top, position: @position, is_brushing: @is_brushing }
}

// The rim's 20 mm reach a standing pin's 9.
spec fn Course.topples(self, pin: Pin) -> Bool {
  not pin.is_down() and (pin.spot.position - @position).length() < 29.0
}

fn Course.after_walls(self, walls: [Wall]) -> Course {
  if find_contact(walls, @position, 20.0) is none { return Course { ..self, is_brushing: false } }
  @after_wall(walls).after_wall(walls)
}

// A wall pushes the top out of itself. While the top is upright, it's kicked as a brush begins, and
// again whenever it presses in.
fn Course.after_wall(self, walls: [Wall]) -> Course {
  contact = find_contact(walls, @position, 20.0) else return self
  normal = Normal.facing(contact.outward)
  var top = @top
  if top.is_upright() and (not @is_brushing or top.velocity.approach(normal) > 0) {
    _ = top.brush_wall(normal)
  }

  Course { top, position: contact.point + contact.outward * 20.0, is_brushing: true }
}

// The rim's 20 mm reach the basket's 40.
spec fn is_at_basket(center: Vector, basket: Vector) -> Bool { center.distance_to(basket) < 60.0 }

// One of the two walls that a top can meet in a tick pushes it into the basket.
spec fn is_pushed_into_basket(center: Vector, basket: Vector, walls: [Wall]) -> Bool {
  first = find_contact(walls, center, 20.0) else return false
  pushed = first.point + first.outward * 20.0
  if is_at_basket(pushed, basket) { return true }
  second = find_contact(walls, pushed, 20.0) else return false
  is_at_basket(second.point + second.outward * 20.0, basket)
}
