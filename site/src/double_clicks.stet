// When a click closes a dialog or takes its own button away, the rest of a double click would land
// on whatever is there now. Stet drops it for a button, but not for the floor or a slider.
import browser
import ./rules/vector { Vector, at }

// The browser counts a mouse's clicks as they begin, but a finger's taps only once they're over. So
// a tap is taken to repeat the last if it comes this soon, and within this many pixels.
const double_tap_ms = 700.0
const double_tap_reach = 40.0

// When an event happened, in milliseconds. The browser stamps it with the real time even in a test,
// where that depends on how busy the machine is. So this is a port, which a test can answer itself.
pub port EventClock {
  time_of(stamp: F64) -> F64
}

pub data BrowserEventClock {}

pub BrowserEventClock is EventClock {
  fn time_of(self, stamp: F64) -> F64 { stamp }
}

data Click { target: Element, place: Vector, time: F64 }

var last_click: Click? = none

// Whether the latest press is being dropped.
var is_stray = false

// The listeners are on the window, so as to hear each press before anything else does.
pub fn drop_strays() {
  window.on_pointerdown(event => judge(event, is_second_tap(event)), capture: true)
  window.on_touchstart(event => drop_if_stray(event), capture: true, passive: false)
  window.on_mousedown(event => judge(event, event.detail > 1), capture: true)
  window.on_click(event => notice_click(event), capture: true)
}

// A canvas that reports each press but a stray one. A mouse's pointerdown doesn't yet say whether
// it's a repeat, so it waits here for its mousedown, which never comes if that's dropped.
pub view GuardedCanvas(on.press: PointerEvent, ...canvas) {
  var mouse_press: PointerEvent? = none

  <canvas
    on.pointerdown={
      @mouse_press = if event.touch or event.pen { none } else { event }
      if @mouse_press is none { on.press(event) }
    }
    on.mousedown={if @mouse_press.take() is some(press) { on.press(press) }}
    ...
  ></canvas>
}

fn is_second_tap(event: browser.PointerEvent) -> Bool {
  last = @last_click else return false
  event.pointer_type != "mouse"
    and EventClock.time_of(event.time_stamp) - last.time < double_tap_ms
    and last.place.distance_to(at(event.client_x, event.client_y)) < double_tap_reach
}

fn judge(press: Event, is_repeat: Bool) {
  @is_stray = is_repeat and @last_click is some(last) and last.counts_once()
  drop_if_stray(press)
}

// A button that's still on the page, such as Hurry, can be pressed twice.
fn Click.counts_once(self) -> Bool { not @target.is_connected or @target.matches("dialog button") }

fn notice_click(event: MouseEvent) {
  // A key made this one.
  if event.detail == 0 { return }
  if @is_stray { return drop_if_stray(event) }
  @last_click = event.target_element.map(target => Click {
    target: target.closest("button") else target,
    place: at(event.client_x, event.client_y),
    time: EventClock.time_of(event.time_stamp),
  })
}

fn drop_if_stray(event: Event) {
  if not @is_stray { return }
  event.prevent_default()
  event.stop_propagation()
}
