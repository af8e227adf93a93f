import test_tabs { BrowserTab, becomes_true, css, wait }
import ./helpers { brightness_at, choose, color_at, controls, on_screen, open_game, sliders }
import ./paint/camera { project }
import ./rules/game { Game }
import ./rules/launch { Launch }
import ./rules/vector { at }

with test_tabs

fn point_at_floor(tab: BrowserTab, x: F64, y: F64) {
  place = on_screen(tab, at(x, y))
  tab.point_at(css("canvas"), place.x, place.y)
}

test "dragging on the floor aims, until the button is let go" {
  tab = open_game()
  point_at_floor(tab, 300.0, 536.0)
  tab.pointer_down()
  expect sliders(tab) == "45° left | 4 of 10"
  point_at_floor(tab, 400.0, 348.0)
  tab.pointer_up()
  point_at_floor(tab, 700.0, 600.0)
  expect sliders(tab) == "Straight | 8 of 10"
  expect tab.value("Aim") == "0" and tab.value("Throw") == "8"
}

test "a drag goes on aiming once it has left the house, and ends wherever it's let go" {
  tab = open_game()
  point_at_floor(tab, 400.0, 536.0)
  tab.pointer_down()
  point_at_floor(tab, 900.0, 136.0)
  expect sliders(tab) == "45° right | 10 of 10"
  tab.pointer_up()
  point_at_floor(tab, 300.0, 536.0)
  expect sliders(tab) == "45° right | 10 of 10"
}

test "dragging does nothing while a top is spinning" {
  tab = open_game()
  before = sliders(tab)
  tab.click("Launch")
  point_at_floor(tab, 300.0, 536.0)
  tab.pointer_down()
  expect sliders(tab) == before
}

test "a second finger doesn't steal the aim, and an interrupted touch doesn't jam it" {
  tab = open_game()
  (left, right) = (on_screen(tab, at(300.0, 536.0)), on_screen(tab, at(500.0, 536.0)))
  tab.finger_down(css("canvas"), left.x, left.y)
  tab.finger_down(css("canvas"), right.x, right.y, finger: 2)
  expect sliders(tab) == "45° left | 4 of 10"
  tab.cancel_touch()
  tab.finger_down(css("canvas"), right.x, right.y)
  expect sliders(tab) == "45° right | 4 of 10"
}

test "the dots show the path for the chosen launch, and go when it's launched" {
  needle = Launch { tip: :needle, spin: :counterclockwise, aim: -50, throw: 7 }
  dot = project(Game(:cottage).foresee(needle, 170)[18])
  tab = open_game()
  expect brightness_at(tab, dot) < 500
  choose(tab, needle)
  wait(500ms)
  expect brightness_at(tab, dot) == 0xff + 0xe9 + 0xa6
  tab.click("Launch")
  wait(1s)
  expect brightness_at(tab, dot) < 500
}

test "the arrow's head is on the right for a clockwise spin, and on the left for the other" {
  (spin, side) = each(("Clockwise", 1.0), ("Counterclockwise", -1.0))
  tab = open_game()
  tab.type("Aim", "0")
  tab.click(spin)
  wait(500ms)
  expect brightness_at(tab, project(at(400.0 + side * 49.5, 619.0))) > 700
  expect brightness_at(tab, project(at(400.0 - side * 49.5, 619.0))) < 600
}

test "the controls say what has been chosen" {
  tab = open_game()
  tab.click("Cork")
  tab.click("Counterclockwise")
  tab.type("Aim", "-42")
  tab.type("Throw", "9")
  expect controls(tab) == "Cork | Counterclockwise | 42° left | 9 of 10"
  expect tab.attribute("Hurry", "aria-pressed") == "false"
  expect tab.is_visible("Curves left, and follows a wall on its left.")
}

fn is_top_on_doorstep(tab: BrowserTab) -> Bool {
  knob = color_at(tab, 420.0, 560.0)
  knob.r > 200 and knob.g < 90
}

test "a launch sends the top off, and locks the controls until its rim is down" {
  set_time_limit(120s)
  tab = open_game()
  expect is_top_on_doorstep(tab)
  tab.click("Launch")
  wait(1s)
  expect not is_top_on_doorstep(tab)
  expect ["Launch", "Cork", "Clockwise", "Aim", "Throw"].all(control => tab.is_disabled(control))
  expect becomes_true(60s, () => tab.is_enabled("Launch"))
  expect is_top_on_doorstep(tab) and tab.is_enabled("Cork")
}
