// All that the player gets to decide.
import ./house { doorstep }
import ./motion { Velocity }
import ./top { Spin, Tip, Top }
import ./vector { Vector, from_angle }

pub const widest_aim = 85
pub const hardest_throw = 10

// In degrees, to the right of straight ahead.
pub type Aim = Int where -widest_aim <= it <= widest_aim
pub type Throw = Int where 1 <= it <= hardest_throw

pub data Launch { tip: Tip = :bead, spin: Spin = :clockwise, aim: Aim = 0, throw: Throw = 5 }

// One visit's share of a game: its launch, and whether the floor was cleared just before that.
pub data Leg { launch: Launch, is_after_clearing: Bool = false }

pub fn Launch.direction(self) -> Vector { from_angle(F64(@aim - 90).to_radians()) }

pub fn Launch.top(self) -> Top {
  claim result.tip == @tip and result.spin == @spin

  speed = 120.0 + 40.0 * F64(@throw)
  Top(@tip, @spin, Velocity.from_vector(@direction() * speed))
}

// This launch, aimed at a point on the floor. The further off that is, the harder the throw.
pub fn Launch.aimed_at(self, target: Vector) -> Launch {
  offset = target - doorstep
  degrees = offset.x.atan2(-offset.y).to_degrees()
  Launch {
    ..self,
    aim: degrees.round().to_int_clamped(-widest_aim, widest_aim),
    throw: (offset.length() / 36.0).round().to_int_clamped(1, hardest_throw),
  }
}
