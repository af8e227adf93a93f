// One turn: a top's wander through a house, from the doorstep until its rim touches the floor.
import ./house { Plan, Wall, basket_radius, doorstep, find_contact }
import ./launch { Leg }
import ./motion { Normal, Velocity, tick_seconds, ticks_per_second }
import ./pins { Pin, Rack, lying_radius }
import ./top { Top, full_energy, leans_further_as_it_tires, least_wear, rim_height, rim_radius }
import ./vector { Vector, from_angle }

part visit_model

pub const waking_penalty = 50

// What there is to see and hear. A kick's `push` is the velocity that it added.
pub type Event =
  | kick(point: Vector, push: Vector)
  | pin_fell(point: Vector, value: Int)
  | chinchilla_woke
  | rim_down

// A kick that adds less than this many millimeters a second is neither seen nor heard.
pub const faintest_noticed_kick = 20.0

pub type Visit {
  pub readonly leg: Leg,
  pub readonly top: Top,
  pub readonly position: Vector = doorstep,

  // The direction that the top leans in, as an angle. It swings round with the spin.
  pub readonly wobble: F64 = 0.0,

  // How sharply the latest kick is still turning the top, in radians a second.
  swerve: F64 = 0.0,

  // Whether the latest tick found the rim against a wall.
  is_brushing: Bool = false,

  // How many ticks it has lasted, and what the game's clock said at the latest of them.
  pub readonly ticks: Int = 0,
  pub readonly last_tick: Int = 0,

  // Where the tip has been, and the names of the rooms in the order that it first came to them.
  pub readonly trail: List<Vector> = [doorstep],
  pub readonly rooms: List<Text> = [],

  // The values of the pins that fell, in order.
  pub readonly fallen: List<Int> = [],
  pub readonly woke_chinchilla: Bool = false,
}
  // Every tick has cost some spin, so no visit lasts longer than a minute.
  claim @top.spin_energy + @ticks * least_wear <= full_energy
  claim 0 <= @ticks <= 60 * ticks_per_second
  claim @top.spin == @leg.launch.spin

pub fn Visit.new(leg: Leg) -> Visit {
  claim not result.is_over() and result.fallen.is_empty() and not result.woke_chinchilla
  claim result.leg == leg and identical(result.top, leg.launch.top())

  Visit { leg, top: leg.launch.top() }
}

pub fn Visit.is_over(self) -> Bool {
  // A rim that's 20 mm out and 15 mm up meets the floor at a slope of three in four.
  claim result == (@top.lean() >= 750)

  not @top.is_upright()
}

pub fn Visit.points(self) -> Int {
  @fallen.sum() - (if @woke_chinchilla { waking_penalty } else { 0 })
}

// The angle between the top's axis and the upright.
pub fn Visit.tilt(self) -> F64 { (F64(@top.lean()) / 1000.0).atan() }

// `position` is under the middle of the rim, so the tip is off to the side that it leans away from.
pub fn Visit.tip_position(self) -> Vector {
  @position - from_angle(@wobble) * (F64(rim_height) * @tilt().sin())
}

// Plays one tick: the top rolls on, the fallen pins skid, and the top meets any pins and then any
// walls. `clock` is the game's own count of ticks, by which falls are dated.
pub fn Visit.step(
  edit self,
  plan: Plan,
  walls: [Wall],
  edit rack: Rack,
  clock: Int,
) -> List<Event> {
  require not @is_over()

  // The top tires, and each pin that falls counts once.
  claim @ticks == old @ticks + 1 and @top.energy() < old @top.energy()
  claim @top.spin_energy < old @top.spin_energy and @top.lean() >= old @top.lean()
  claim rack.follows(old rack)
  claim @fallen.sum() - (old @fallen).sum() == rack.points - old rack.points

  // Whatever is touched answers as visit_model.stet says, and nothing else does.
  spec rolled = (old self).rolled()
  claim still_pins_stay(old rack, rack)
  claim pins_fall_when_hit(old rack, rack, rolled)
  claim walls_kick(rolled, self, old rack, walls)
  claim brush_is_noticed(rolled, self, walls)
  claim brush_is_paid_for(old self, rolled, self)
  claim bumps_wake_her(old self, rolled, self, old rack, plan.basket, walls)

  var events = List<Event>()
  @roll()
  @last_tick = clock

  // A pin's crash is judged before it moves, since a wall or the top may then turn it.
  @listen_at(plan.basket, rack, edit events)
  crashes = rack.pins.map(pin => rack.coming_crash(pin))
  rack.skid(walls)

  @meet_pins(edit rack, crashes, clock, edit events)
  @brush_walls(walls, plan.basket, edit events)
  @leave_trail(plan)
  if @is_over() {
    rack.halt()
    events.push(:rim_down)
  }

  proof leans_further_as_it_tires(old @top, @top)
  events
}

// Carries the top across an open floor for one tick.
fn Visit.roll(edit self) {
  require not @is_over()

  @top.walk(@wanted_velocity())
  @ticks += 1
  @position += @top.velocity.vector() * tick_seconds
  @wobble += F64(@top.spin.sign) * @wobble_rate() * tick_seconds
  @swerve *= 1.0 - 1.6 * tick_seconds
}

// In radians a second. As with a real top, the wobble quickens as the spin slows.
fn Visit.wobble_rate(self) -> F64 { 5.0 + 5.0 * @tilt() }

// The tip rolls a little on the floor, which keeps the top ambling along a curve that bends the way
// it spins. A kick tightens the curve for a moment. That brings the top back to the wall, so that
// it crawls along it, and swings it round a doorpost into the next room.
fn Visit.wanted_velocity(self) -> Velocity {
  velocity = @top.velocity.vector()
  speed = velocity.length()
  amble = velocity.direction() * ((220.0 * @top.spin_rate() - speed) * 0.5)
  curve = velocity.turned_right() * (F64(@top.spin.sign) * (speed / 900.0 + @swerve))
  sway = from_angle(@wobble) * (-34.0 * @tilt() * @wobble_rate() * @wobble_rate())
  Velocity.from_vector(velocity + (amble + curve + sway) * tick_seconds)
}

// `crashes` has the velocity that another pin gives to each in this tick, if any does.
fn Visit.meet_pins(
  edit self,
  edit rack: Rack,
  crashes: [Vector?],
  clock: Int,
  edit events: List<Event>,
) {
  require crashes.size == rack.pins.size
  claim identical(self, Visit { ..old self, top: @top, fallen: @fallen })
  claim @top.energy() <= old @top.energy() and @top.spin_energy == old @top.spin_energy
  claim if not (old rack).pins.any(pin => (old @course()).topples(pin)) {
    identical(@top, old @top)
  }

  claim rack.follows(old rack)
  claim @fallen.sum() - (old @fallen).sum() == rack.points - old rack.points
  claim every i, pin in old rack.pins { identical(rack.pins[i].position(), pin.position()) }
  claim every i, pin in old rack.pins {
    rack.pins[i].is_down()
      == (pin.is_down() or (old @course()).topples(pin) or crashes[i] is not none)
  }

  for index in 0..rack.pins.size {
    invariant identical(self, Visit { ..old self, top: @top, fallen: @fallen })
    invariant if not (old rack).pins.any(pin => (old @course()).topples(pin)) {
      identical(@top, old @top)
    }

    invariant rack.follows(old rack)
    invariant every i, pin in old rack.pins { identical(rack.pins[i].position(), pin.position()) }
    invariant every i in index..rack.pins.size { identical(rack.pins[i], (old rack).pins[i]) }
    invariant every i in 0..index {
      pin = (old rack).pins[i]
      rack.pins[i].is_down()
        == (pin.is_down() or (old @course()).topples(pin) or crashes[i] is not none)
    }

    @meet_pin(index, edit rack, crashes[index], clock, edit events)
  }
}

// A pin is knocked by the top or by another pin. The top sweeps aside one that's already down.
fn Visit.meet_pin(
  edit self,
  index: Int,
  edit rack: Rack,
  crash: Vector?,
  clock: Int,
  edit events: List<Event>,
) {
  // The pin falls just if the top or another pin hits it, and only the top's own hit turns the top.
  spec met = (old rack).pins[index]
  claim rack.pins[index].is_down()
    == (met.is_down() or (old @course()).topples(met) or crash is not none)
  claim if not (old @course()).topples(met) { identical(@top, old @top) }

  // A pin that's lying down is only ever set going by the top's own rim.
  claim every i, pin in old rack.pins {
    gap = (pin.position() - @position).length()
    if pin.is_down() and gap >= F64(rim_radius) + lying_radius { identical(rack.pins[i], pin) }
  }

  // It doesn't move until the next tick, and nothing else changes.
  claim identical(rack.pins[index].position(), met.position())
  claim every i, pin in old rack.pins { i == index or identical(rack.pins[i], pin) }
  claim identical(self, Visit { ..old self, top: @top, fallen: @fallen })

  pin = rack.pins[index]
  (spot, away) = (pin.spot, pin.position() - @position)
  is_touching = away.length() < F64(rim_radius) + pin.radius()

  // The prover doesn't work out these sums of floats by itself. It needs them to see that the reach
  // here, for a standing pin and a lying one, is the one that the claims give.
  prove F64(rim_radius) + 9.0 == 29.0 and F64(rim_radius) + 15.0 == 35.0

  if pin.is_down() and not is_touching { return }
  push = if is_touching { @shove(away.direction()) } else { crash else return }
  if not rack.knock(index, push, clock) { return }

  @fallen.push(spot.value)
  events.push(:pin_fell(spot.position, spot.value))
  if is_touching { @top.glance(Normal.facing(away * -1.0)) }
}

fn Visit.shove(self, direction: Vector) -> Vector {
  direction * (40.0 + 1.05 * max(@top.velocity.vector().dot(direction), 0.0))
}

// The chinchilla wakes if the top has bumped her basket, or a skidding pin is just about to.
fn Visit.listen_at(edit self, basket: Vector, rack: Rack, edit events: List<Event>) {
  claim identical(self, Visit { ..old self, woke_chinchilla: @woke_chinchilla })
  claim @woke_chinchilla
    == (old @woke_chinchilla
      or is_at_basket(@position, basket)
      or rack.pins.any(pin => pin.is_about_to_crash_into(basket, 40.0)))

  is_bumped =
    @is_against(basket) or rack.pins.any(pin => pin.is_about_to_crash_into(basket, basket_radius))
  if is_bumped { @wake_chinchilla(edit events) }
}

fn Visit.is_against(self, basket: Vector) -> Bool {
  claim result == is_at_basket(@position, basket)

  @position.distance_to(basket) < basket_radius + F64(rim_radius)
}

fn Visit.wake_chinchilla(edit self, edit events: List<Event>) {
  if @woke_chinchilla { return }
  @woke_chinchilla = true
  events.push(:chinchilla_woke)
}

// In a corner, the top can meet two walls in one tick.
fn Visit.brush_walls(edit self, walls: [Wall], basket: Vector, edit events: List<Event>) {
  claim identical(@course(), (old @course()).after_walls(walls))
  claim @top.energy() <= old @top.energy() and @top.spin_energy <= old @top.spin_energy
  claim @ticks == old @ticks and @fallen == old @fallen
  claim @woke_chinchilla
    == (old @woke_chinchilla or is_pushed_into_basket(old @position, basket, walls))

  if @meet_wall(walls, basket, edit events) {
    _ = @meet_wall(walls, basket, edit events)
  } else {
    @is_brushing = false
  }
}

// Returns false if the top isn't in any wall.
fn Visit.meet_wall(edit self, walls: [Wall], basket: Vector, edit events: List<Event>) -> Bool {
  contact = find_contact(walls, @position, F64(rim_radius)) else return false
  @position = contact.point + contact.outward * F64(rim_radius)

  // A wall can push the top into the basket, which may then push it out again in the same tick.
  if @is_against(basket) { @wake_chinchilla(edit events) }

  // A top that grazes a doorpost may already be leaving it as the brush begins.
  normal = Normal.facing(contact.outward)
  if @top.is_upright() and (not @is_brushing or @top.velocity.approach(normal) > 0) {
    kick = @top.brush_wall(normal) * @top.spin.sign

    // The wobble makes no two kicks quite alike, which keeps a top from circling a room for ever.
    @swerve = @top.tip.swerve * (1.0 + 0.4 * @wobble.sin())
    events.push(:kick(contact.point, contact.outward.turned_right() * F64(kick)))
  }

  @is_brushing = true
  true
}

fn Visit.leave_trail(edit self, plan: Plan) {
  if @ticks % 2 == 0 or @is_over() { @trail.push(@tip_position()) }
  room = plan.room_at(@position) else return
  if not @rooms.has(room.name) { @rooms.push(room.name) }
}
