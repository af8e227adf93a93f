// How the page puts things into words.
import ./rules/album { Placing }
import ./rules/game { Game }
import ./rules/launch { Leg }
import ./rules/visit { waking_penalty }
import ./rules/top { Spin, Tip }

// A number with a proper minus sign.
pub fn number(value: Int) -> Text { "{value}".replace("-", "−") }

expect number(-20) == "−20" and number(0) == "0"

pub fn aim(degrees: Int) -> Text {
  if degrees == 0 { return "Straight" }
  "{degrees.abs()}° {if degrees < 0 { "left" } else { "right" }}"
}

pub table tip_name(tip: Tip) -> Str {
  :needle => "Needle"
  :bead   => "Bead"
  :cork   => "Cork"
}

pub table tip_habits(tip: Tip) -> Str {
  :needle => "Spins longest, and bounces straight across rooms."
  :bead   => "Hops from wall to wall in wide arcs."
  :cork   => "Hugs walls and finds doorways, but soon tires."
}

pub table spin_name(spin: Spin) -> Str {
  :counterclockwise => "Counterclockwise"
  :clockwise        => "Clockwise"
}

pub table spin_habits(spin: Spin) -> Str {
  :counterclockwise => "Curves left, and follows a wall on its left."
  :clockwise        => "Curves right, and follows a wall on its right."
}

pub fn signed(value: Int) -> Text {
  if value > 0 { "+{value}" } else { number(value) }
}

pub fn leg_summary(leg: Leg) -> Text {
  launch = leg.launch
  spin = spin_name(launch.spin).lower_ascii()
  floor = if leg.is_after_clearing { ", floor cleared" } else { "" }
  "{tip_name(launch.tip)}, {spin}, {aim(launch.aim).lower_ascii()}, throw {launch.throw}{floor}"
}

// A sentence on how the game stands.
pub fn news(game: Game) -> Text {
  if game.is_replay() and game.visits.is_empty() { return "The replay is about to begin." }
  visit = game.visits.last()
    else return "Topple the pins, but spare the black ones, and let the chinchilla sleep."

  if not visit.is_over() {
    if visit.woke_chinchilla {
      return "Oh dear. The chinchilla is awake, and that costs {waking_penalty}."
    }

    return "Off it goes. All you can do now is watch."
  }

  points = visit.points()
  outcome = if points < 0 {
    "lost {-points}"
  } else if points == 0 {
    "scored nothing"
  } else {
    "scored {points}"
  }

  "The rim is down. That visit {outcome}."
}

pub table chinchilla_report(wakings: Int) -> Str {
  0    => "The chinchilla slept through it all."
  1    => "The chinchilla was woken once."
  2    => "The chinchilla was woken twice."
  else => "The chinchilla never got a wink."
}

const ordinals = ["first", "second", "third", "fourth", "fifth"]

pub fn placing(result: Placing?) -> Text {
  outcome = result else return "This browser wouldn't save it in the album."
  match outcome {
    :took(place, _) => "It takes {ordinals[place - 1]} place in the album."
    :already_there => "It's already in the album."
    :too_low => "It takes no place in the album."
  }
}

pub fn verdict(score: Int, to_beat: Int) -> Text {
  friend = "your friend's {number(to_beat)}"
  if score == to_beat { return "You tied with {friend}." }
  "You {if score > to_beat { "won" } else { "lost" }} by {(score - to_beat).abs()}, against {friend}."
}

// What the picture shows, for someone who can't see it.
pub fn picture_summary(game: Game) -> Text {
  standing = game.rack.pins.count(pin => not pin.is_down()).with_noun("pin", "pins")
  chinchilla = if game.is_chinchilla_awake() { "awake" } else { "asleep" }
  "The {game.house.title.lower_ascii()}, with {standing} standing and the chinchilla {chinchilla}"
}
