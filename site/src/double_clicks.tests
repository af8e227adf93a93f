import test_tabs { BrowserTab, becomes_true, css, open_tab, wait }
import ./helpers {
  controls, figures, in_entry, on_screen, open_game, open_on_touch_screen, pay_visit, save_games,
  sliders, text_of,
}
import ./rules/samples { friends_code, sample_game, sample_launches }
import ./rules/vector { Vector, at }

// Only `wait` moves this clock, so two taps are just as far apart as a test says.
type SteadyClock {}

SteadyClock is EventClock {
  fn time_of(self, _stamp: F64) -> F64 { F64(Clock.now().ms()) }
}

with test_tabs, EventClock = SteadyClock {}

test "a double click on Try again from brings back the launch that was made" {
  set_time_limit(120s)
  tab = open_game()
  save_games(tab, [sample_game])
  tab.click("Album")
  tab.double_click("Try again from visit 3")
  expect controls(tab) == "Needle | Counterclockwise | 40° left | 8 of 10"
  expect figures(tab) == ["75", "3 of 3"]
  tab.click("Launch")
  tab.click("Hurry")
  expect becomes_true(16s, () => tab.is_visible("It's already in the album."))
  expect text_of(tab, ".points") == "+70 | +5 | +35"

  tab.click("Album")
  tab.double_click(in_entry(1, "[aria-label='Try again from visit 2']"))
  expect controls(tab) == "Bead | Clockwise | 28° right | 5 of 10"
  expect figures(tab) == ["70", "2 of 3"]
}

test "a double click that closes a dialog leaves the game alone, and the floor still aims" {
  set_time_limit(120s)
  tab = open_game()
  pay_visit(tab, sample_launches[0])
  for (opener, closer) in [
    ("Start again", "Keep playing"),
    ("Album", "Back to the house"),
    ("How to play", "Back to the house"),
  ] {
    tab.click(opener)
    tab.double_click(closer)
    expect controls(tab) == "Cork | Clockwise | 24° right | 5 of 10"
    expect figures(tab) == ["70", "2 of 3"] and tab.is_enabled("Clear away")
  }

  wait(1s)
  (near, far) = (on_screen(tab, at(400.0, 456.0)), on_screen(tab, at(200.0, 436.0)))
  tab.point_at(css("canvas"), near.x, near.y)
  tab.pointer_down()
  tab.pointer_up()
  expect sliders(tab) == "Straight | 5 of 10"
  tab.point_at(css("canvas"), far.x, far.y)
  tab.double_click(css("canvas"))
  expect sliders(tab) == "45° left | 8 of 10"
}

// The buttons that lead from a game under way to each thing that can be pressed and then goes, or
// is covered. The last is the one to try.
const ways: List<List<Text>> = [
  ["Album", "Watch"],
  ["Album", "Copy link"],
  ["Album", "Try again from visit 1"],
  ["Album", "Try again from visit 3"],
  ["Album", "Back to the house"],
  ["How to play", "Back to the house"],
  ["Start again", "Keep playing"],
  ["Start again", "Give up"],
  ["Album", "Watch", "Give up", "Stop"],
  ["Album"],
  ["Start again"],
]

type Gesture = click | double_click | double_tap

// A step needs an element, so this finds the one that's in reach, and where the place is in that.
fn locate(tab: BrowserTab, place: Vector) -> (Text, Vector) {
  target = css(if tab.count(css("dialog")) > 0 { "dialog" } else { "main" })
  box = tab.bounding_box(target)
  (target, place - at(box.x, box.y))
}

fn tap(tab: BrowserTab, place: Vector) {
  (target, point) = locate(tab, place)
  tab.finger_down(target, point.x, point.y)
  tab.finger_up()
}

fn perform(tab: BrowserTab, gesture: Gesture, place: Vector) {
  if gesture == :double_tap {
    for slip in [0.0, 6.0] {
      tap(tab, place + at(slip, 0.0))
      wait(250ms)
    }

    return
  }

  (target, point) = locate(tab, place)
  tab.point_at(target, point.x, point.y)
  if gesture == :double_click {
    tab.double_click(target)
  } else {
    tab.pointer_down()
    tab.pointer_up()
  }

  wait(500ms)
}

// What shows after a gesture that's made where `get_ready` says, in a browser of its own.
fn outcome(gesture: Gesture, get_ready: fn(BrowserTab) -> Vector) -> Text {
  tab = open_tab("/", browser: gesture.name)
  tab.set_frame_rate(1)
  save_games(tab, [sample_game])
  place = get_ready(tab)

  // Any sooner, and it could be the second half of a double click on the way there.
  wait(750ms)
  perform(tab, gesture, place)

  // This leaves out a tooltip, which only a mouse that's at rest calls up.
  shown = text_of(tab, ".panel, [aria-pressed=true], dialog")
  tab.close()
  shown
}

fn expect_as_one_click(gesture: Gesture, get_ready: fn(BrowserTab) -> Vector) {
  expect outcome(gesture, get_ready) == outcome(:click, get_ready)
}

fn place_on(tab: BrowserTab, button: Str) -> Vector {
  tab.hover(button)
  box = tab.bounding_box(button)
  at(box.x + box.width / 2.0, box.y + box.height / 2.0)
}

test "wherever a dialog's button is, pressing it twice does what one click does" {
  set_time_limit(120s)
  way = ways[each(0..ways.size)]
  (gesture, width, height) = each((Gesture.double_click, 1280, 800), (Gesture.double_tap, 375, 667))
  expect_as_one_click(gesture, tab => {
    tab.resize(width, height)
    for button in ["Album", "Try again from visit 2"] + way[..way.size - 1] { tab.click(button) }
    place_on(tab, way[way.size - 1])
  })
}

test "pressing twice beside a dialog does nothing to the floor or a control behind it" {
  set_time_limit(120s)
  behind = each(css("canvas"), "Launch", "Throw")
  expect_as_one_click(each(Gesture.double_click, Gesture.double_tap), tab => {
    tab.resize(1900, 800)
    box = tab.bounding_box(behind)
    tab.click("Album")
    place = at(box.x + 10.0, box.y + box.height / 2.0)
    album = tab.bounding_box(css("dialog"))
    expect place.x < album.x or place.x > album.x + album.width
    place
  })
}

test "a tap beside the album closes it, and the next aims only if it comes 0.7 seconds later" {
  set_time_limit(120s)
  (pause, aims) = each((699ms, false), (700ms, true), (1s, true))
  tab = open_on_touch_screen(1900, 800)
  house = tab.bounding_box(css("canvas"))
  place = at(house.x + 10.0, house.y + house.height / 2.0)
  tab.click("Album")
  tap(tab, place)
  expect tab.count(css("dialog")) == 0 and sliders(tab) == "28° right | 5 of 10"
  wait(pause)
  tap(tab, place)
  expect sliders(tab) == if aims { "53° left | 10 of 10" } else { "28° right | 5 of 10" }
}

test "pressing twice on the ending or a friend's game doesn't reach the controls that follow" {
  set_time_limit(120s)
  button = each("Try again from visit 3", "Play again", "Watch", "Beat it")
  expect_as_one_click(:double_click, tab => {
    if button == "Beat it" {
      tab.visit("/#{friends_code}")
    } else {
      for step in ["Album", "Try again from visit 3", "Hurry", "Launch"] { tab.click(step) }
      expect becomes_true(60s, () => tab.is_visible("Play again"))
    }

    place_on(tab, button)
  })
}

test "a double click on a button that stays in reach presses it twice" {
  tab = open_game()
  tab.double_click("Turn the sound off")
  tab.double_click("Hurry")
  expect tab.is_visible("Turn the sound off") and tab.attribute("Hurry", "aria-pressed") == "false"
}
