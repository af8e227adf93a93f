// The sparks and numbers that linger for a moment after something happens.
import browser
import ../rules/motion { ticks_per_second }
import ../rules/top { rim_height }
import ../rules/vector { Vector, at }
import ../rules/visit { Event, faintest_noticed_kick, waking_penalty }
import ../words
import ./camera { project }
import ./pen { Pen, label, line }

const spark_ticks = ticks_per_second / 3
const points_ticks = ticks_per_second * 3 / 2

pub data Effect { event: Event, tick: Int }

pub fn Effect.has_faded(self, clock: Int) -> Bool { @progress(clock) >= 1.0 }

fn Effect.progress(self, clock: Int) -> F64 {
  F64(clock - @tick) / F64(if @event is :kick(_, _) { spark_ticks } else { points_ticks })
}

pub fn paint_effect(pen: Pen, effect: Effect, basket: Vector, clock: Int) {
  progress = effect.progress(clock)
  pen.global_alpha = (2.5 * (1.0 - progress)).clamp(0.0, 1.0)
  match effect.event {
    :kick(point, push) => paint_sparks(pen, point, push, progress)
    :pin_fell(point, value) => paint_points(pen, point, value, progress)
    :chinchilla_woke => paint_points(pen, basket + at(0.0, -40.0), -waking_penalty, progress)
    :rim_down => {}
  }

  pen.global_alpha = 1
}

// As from a grindstone, the sparks fly the opposite way to the kick, and further for a harder one.
fn paint_sparks(pen: Pen, point: Vector, push: Vector, progress: F64) {
  if push.length() < faintest_noticed_kick { return }
  reach = push.direction() * -(14.0 + push.length() * 0.22)
  for spread in [-0.35, 0.0, 0.35] {
    flight = reach + reach.turned_right() * spread
    streak = [progress, progress.sqrt()].map(along => {
      project(point + flight * along, height: F64(rim_height) + 12.0 * along)
    })

    line(pen, "#fff0b8", 2.2, streak)
  }
}

fn paint_points(pen: Pen, point: Vector, value: Int, progress: F64) {
  risen = project(point, height: 50.0 + 45.0 * progress.sqrt())
  place = at(risen.x, max(risen.y, 22.0))
  size = (if value.abs() >= 50 { 38.0 } else { 27.0 }) * min(0.5 + 8.0 * progress, 1.0)
  label(
    pen,
    words.signed(value),
    place,
    size,
    if value < 0 { "#ff8468" } else { "#ffe27a" },
    "#2a1608",
  )
}
