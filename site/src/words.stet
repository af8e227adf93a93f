// How the page puts things into words.
import ./rules/top { Spin, Tip }

// A number with a proper minus sign.
pub fn number(value: Int) -> Text {
  if value < 0 { "−{-value}" } else { "{value}" }
}

expect number(-20) == "−20" and number(0) == "0"

pub fn aim(degrees: Int) -> Text {
  if degrees == 0 { return "Straight ahead" }
  "{degrees.abs()}° {if degrees < 0 { "left" } else { "right" }}"
}

pub table tip_name(tip: Tip) -> Str {
  :needle => "Needle"
  :bead   => "Bead"
  :cork   => "Cork"
}

pub table tip_habits(tip: Tip) -> Str {
  :needle => "Spins longest, and bounces across rooms in nearly straight lines."
  :bead   => "Hops from wall to wall in wide arcs, and tires at a middling pace."
  :cork   => "Clings to the walls and finds the doorways, but soon tires."
}

pub table spin_name(spin: Spin) -> Str {
  :counterclockwise => "Counterclockwise"
  :clockwise        => "Clockwise"
}

pub table spin_habits(spin: Spin) -> Str {
  :counterclockwise => "Curves left, and follows a wall on its left."
  :clockwise        => "Curves right, and follows a wall on its right."
}
