// Turns the time between frames into the game's ticks, and passes on what happens in them.
import ./albums
import ./covers
import ./openings
import ./paint/effect { Effect }
import ./play
import ./rules/motion { tick_seconds }
import ./rules/visit { Event }
import ./sound

// Hurrying only runs the clock faster, so it changes nothing about where a top goes.
pub var is_hurrying = false

pub fn toggle_hurry() { @is_hurrying = not @is_hurrying }

pub var effects: List<Effect> = []

pub fn clear_effects() { @effects = [] }

// Time that has passed, but doesn't yet add up to a tick.
var spare_seconds = 0.0

// The game always moves in whole ticks, so a launch takes the same path at any frame rate.
pub fn pass_time(seconds: F64) {
  // The game waits behind whatever covers it, including the question of whether to give it up.
  if covers.cover is not none or openings.start.running { return }

  @spare_seconds += if @is_hurrying and play.phase == :spinning { seconds * 4.0 } else { seconds }
  while @spare_seconds >= tick_seconds {
    @spare_seconds -= tick_seconds
    for event in play.tick() { notice(event) }
  }

  if play.hand_in() is some(final) { albums.keep_score(final) }

  if play.game.visits.last() is some(visit) and not visit.is_over() {
    sound.hum(visit.top.spin_rate(), visit.tilt() * visit.wobble.sin())
  }

  now = play.game.clock
  @effects.retain(effect => not effect.has_faded(now))
}

fn notice(event: Event) {
  sound.announce(event)
  @effects.push(Effect { event, tick: play.game.clock })
}
