// How the page puts things into words.
import ./rules/top { Spin, Tip }

// A number with a proper minus sign.
pub fn number(value: Int) -> Text {
  if value < 0 { "−{-value}" } else { "{value}" }
}

expect number(-20) == "−20" and number(0) == "0"

pub fn aim(degrees: Int) -> Text {
  if degrees == 0 { return "Straight" }
  "{degrees.abs()}° {if degrees < 0 { "left" } else { "right" }}"
}

pub table tip_name(tip: Tip) -> Str {
  :needle => "Needle"
  :bead   => "Bead"
  :cork   => "Cork"
}

pub table tip_habits(tip: Tip) -> Str {
  :needle => "Spins longest, and bounces straight across rooms."
  :bead   => "Hops from wall to wall in wide arcs."
  :cork   => "Hugs walls and finds doorways, but soon tires."
}

pub table spin_name(spin: Spin) -> Str {
  :counterclockwise => "Counterclockwise"
  :clockwise        => "Clockwise"
}

pub table spin_habits(spin: Spin) -> Str {
  :counterclockwise => "Curves left, and follows a wall on its left."
  :clockwise        => "Curves right, and follows a wall on its right."
}
