// A spinning top, and the account of its energy. It's given all of that at its launch, and from
// then on the spin pays for every gain in speed.
import ./motion { Normal, Percent, Velocity, ticks_per_second }

// In millimeters. The rim's height is measured along the top's axis, from its tip.
pub const rim_radius = 20
pub const rim_height = 15

// What one pull of the string gives.
pub const full_energy = 20_000_000_000_000

// With only this much spin left, the top leans so far that its rim is on the floor.
const spent_energy = full_energy / 20

// The floor takes at least this much in each tick, so no top spins for a whole minute.
pub const least_wear = full_energy / (60 * ticks_per_second)

// The speed of the rim at full spin, in millimeters a second.
const fastest_rim = 450.0

// As seen from above.
pub table Spin     | sign: Int {
  counterclockwise | -1
  clockwise        | 1
}

// `grip` is how much of the rim's slip against a wall becomes a kick, and `bounce` is how well the
// top springs back. `wear` is the millionths of its spin that it loses in a tick. `swerve` is how
// sharply it turns just after a kick, in radians a second.
pub table Tip | grip: Percent | bounce: Percent | wear: Int | swerve: F64 {
  needle      | 26            | 92              | 100       | 0.7
  bead        | 40            | 74              | 250       | 3.3
  cork        | 50            | 62              | 750       | 6.5
}

pub type Top {
  pub readonly tip: Tip,
  pub readonly spin: Spin,
  pub readonly velocity: Velocity,
  pub readonly spin_energy: Int,
}
  claim @spin_energy >= 0 and @spin_energy + @velocity.energy() <= full_energy

// Throwing is wasteful, so a hard throw leaves a good deal less for the spin.
const throw_cost = 16

pub fn Top.new(tip: Tip, spin: Spin, velocity: Velocity) -> Top {
  require velocity.energy() <= full_energy / 20
  claim result.is_upright() and result.tip == tip and result.spin == spin

  Top { tip, spin, velocity, spin_energy: full_energy - throw_cost * velocity.energy() }
}

pub fn Top.energy(self) -> Int { @spin_energy + @velocity.energy() }

// The rate of spin, from 0 to 1.
pub fn Top.spin_rate(self) -> F64 { (F64(@spin_energy) / F64(full_energy)).sqrt() }

// The thousandths of its useful spin that are left. That's 0 only once the rim is down.
pub fn Top.stamina(self) -> Int {
  claim 0 <= result <= 1000 and (result > 0) == (@spin_energy > spent_energy)

  max(@spin_energy - spent_energy, 0).ceil_div((full_energy - spent_energy) / 1000)
}

// The slope of the axis away from upright, in thousandths. It grows slowly at first.
pub fn Top.lean(self) -> Int {
  tiredness = 1000 - @stamina()
  30 + 720 * (tiredness * tiredness * tiredness) / 1_000_000_000
}

// The low side of the rim has dropped by the rim's radius times the lean. It reaches the floor when
// that equals its height.
pub fn Top.is_upright(self) -> Bool {
  claim result == (@spin_energy > spent_energy)

  rim_radius * @lean() < rim_height * 1000
}

pub proof fn leans_further_as_it_tires(fresh: Top, tired: Top) {
  claim if tired.spin_energy <= fresh.spin_energy { tired.lean() >= fresh.lean() }
}

// One tick on the floor, which steers the top to the velocity `wanted` if its spin can pay for
// that.
pub fn Top.walk(edit self, wanted: Velocity) {
  require @is_upright()
  claim @energy() <= old @energy() - least_wear and @spin_energy <= old @spin_energy - least_wear
  claim @spin == old @spin

  wear = least_wear + @spin_energy / 1_000_000 * @tip.wear
  price = wear + gain(@velocity, wanted)
  if price <= @spin_energy {
    @velocity = wanted
    @spin_energy -= price
  } else {
    @spin_energy -= wear
  }
}

// Bounces off a wall, which also kicks the top along itself. Returns the speed of that kick, in
// millimeters a second.
pub fn Top.brush_wall(edit self, normal: Normal) -> Int {
  require @is_upright()

  // There's always a kick, and it always goes the way that the spin would roll the top.
  claim if @spin == :clockwise {
    @velocity.slide(normal) > (old @velocity).slide(normal)
  } else {
    @velocity.slide(normal) < (old @velocity).slide(normal)
  }

  // The spin pays for all that the kick adds to a plain bounce, and for more besides.
  spec plain_bounce = (old @velocity).rebounded(normal, old @tip.bounce)
  claim old @spin_energy - @spin_energy > max(@velocity.energy() - plain_bounce.energy(), 0)

  // So a wall never winds a top up, or turns its spin around.
  claim @energy() < old @energy() and @spin == old @spin

  // It comes away from the wall just as a plain bounce would.
  claim @velocity.approach(normal) == plain_bounce.approach(normal)

  bounced = @velocity.rebounded(normal, @tip.bounce)
  var kick = @full_kick(normal)
  if @kick_price(bounced, normal, kick) > @spin_energy { kick = 1 }
  proof least_kick_is_cheap(bounced, normal, @spin.sign)

  price = @kick_price(bounced, normal, kick)
  @velocity = bounced.pushed_along(normal, kick * @spin.sign)
  @spin_energy -= price
  kick
}

// A wall grips the rim, and so drives the top toward the speed at which it would roll.
fn Top.full_kick(self, normal: Normal) -> Int {
  claim result >= 1

  rim_speed = (fastest_rim * @spin_rate().sqrt()).to_int_clamped(0, 1000)
  rolling_speed = @velocity.slide(normal) * @spin.sign / normal.length_squared()
  max((rim_speed - rolling_speed) * @tip.grip / 100, 1)
}

// What a kick wastes in scuffing the wall, for each millimeter a second.
const scuff = 60_000_000

fn Top.kick_price(self, before: Velocity, normal: Normal, kick: Int) -> Int {
  gain(before, before.pushed_along(normal, kick * @spin.sign)) + kick * scuff
}

// This is why a top that's still upright can always afford some kick.
proof fn least_kick_is_cheap(velocity: Velocity, normal: Normal, sign: Int) {
  require velocity.energy() <= full_energy and (sign == 1 or sign == -1)
  claim velocity.pushed_along(normal, sign).energy() - velocity.energy() <= spent_energy / 2

  prove -5_000_000 <= velocity.x <= 5_000_000 and -5_000_000 <= velocity.y <= 5_000_000
}

// Glances off something light, such as a pin, which gives no kick.
pub fn Top.glance(edit self, normal: Normal) {
  claim @energy() <= old @energy() and @spin_energy == old @spin_energy and @spin == old @spin

  stopped = @velocity.rebounded(normal, 0)
  @velocity = Velocity {
    x: third_of_the_way(@velocity.x, stopped.x),
    y: third_of_the_way(@velocity.y, stopped.y),
  }
}

fn third_of_the_way(from: Int, to: Int) -> Int {
  claim 3 * result * result <= 2 * from * from + to * to

  (2 * from + to) / 3
}

// Speed that's lost is gone, and doesn't go back into the spin.
fn gain(before: Velocity, after: Velocity) -> Int { max(after.energy() - before.energy(), 0) }
