import random { Rng }
import test_tabs { BrowserTab, TestColor, css, wait }
import ../helpers { album_key, choose_house, color_at, open_game, pay_visit, save_games, text_of }
import ../rules/house { doorstep }
import ../rules/houses { House }
import ../rules/launch { Launch }
import ../rules/samples { game_of, played, sample_launches }
import ../rules/top { Spin, Tip }

with test_tabs

fn channels(color: Str) -> List<F64> {
  [1, 3, 5].map(i => F64(color[i..i + 2].parse_digits(16) else panic("a color is in hex")))
}

fn is_color_at(tab: BrowserTab, place: Vector, wanted: [F64]) -> Bool {
  TestColor { r, g, b, .. } = color_at(tab, place.x, place.y)
  [0, 1, 2].all(i => (F64([r, g, b][i]) - wanted[i]).abs() < 12.0)
}

// Points of a pin's foot, belly, neck and head: how far each is across it, and how far along.
const pin_points = [(0.0, 1.0), (-5.5, 5.0), (5.5, 9.0), (0.0, 17.0), (-2.0, 34.0), (2.0, 36.0)]

// How many of those show in the pin's own color, which shades from light to dark across it.
fn points_showing(tab: BrowserTab, pin: Pin) -> Int {
  :lying(fall) = pin.state else panic("the pin is lying")
  axis = foreshorten(lying_direction(fall.heading))
  foot = project(fall.position, height: 6.0) - axis * 16.0
  colors = colors_for(pin.spot.value)
  (light, dark) = (channels(colors.light), channels(colors.dark))
  pin_points.count(((across, along)) => {
    shade = max((across + 4.5) / 13.5, 0.0)
    place = foot + axis * along + axis.direction().turned_right() * across
    is_color_at(tab, place, [0, 1, 2].map(i => light[i] + (dark[i] - light[i]) * shade))
  })
}

// Its colored edge shows all the way round, and so does its knob. Its button has the same color.
fn expect_whole_waiting_top(tab: BrowserTab, tip: Tip) {
  hex = match tip {
    :needle => "#2f8fe0"
    :bead => "#ea3d31"
    :cork => "#23a862"
  }

  color = channels(hex)
  tab.click(words.tip_name(tip))
  expect tab.attribute(css("[aria-label=Tip] [aria-pressed=true] rect"), "color") == hex
  wait(250ms)
  edge = List.filled_by(8, i => doorstep + from_angle((F64(i) + 0.5) * pi / 4.0) * 18.8)
  expect edge.count(point => is_color_at(tab, project(point, height: 21.0), color)) == 8
  expect is_color_at(tab, project(doorstep, height: 49.0), color)
}

test "a pin that lies against the kitchen's front wall shows whole, until it's cleared away" {
  set_time_limit(120s)
  launch = Launch { tip: :cork, spin: :counterclockwise, aim: -55, throw: 2 }
  [pin] =
    played(:cottage, [launch]).rack.pins.filter(pin => pin.is_lying()) else panic("one pin falls")

  tab = open_game()
  pay_visit(tab, launch)
  wait(2s)
  expect text_of(tab, ".score") == "−40" and points_showing(tab, pin) == pin_points.size
  tab.click("Clear away")
  wait(500ms)
  expect points_showing(tab, pin) == 0
}

test "before the sample game's third visit, the waiting top and all eight lying pins show" {
  set_time_limit(120s)
  tab = open_game()
  for launch in sample_launches[..2] { pay_visit(tab, launch) }
  wait(2s)
  for tip in Tip.all { expect_whole_waiting_top(tab, tip) }
  lying = played(:cottage, sample_launches[..2]).rack.pins.filter(pin => pin.is_lying())
  expect lying.map(pin => points_showing(tab, pin)) == [pin_points.size; 8]
}

fn any_launch(edit rng: Rng) -> Launch {
  Launch {
    tip: Tip.all[rng.below(3)],
    spin: Spin.all[rng.below(2)],
    aim: rng.below(171) - 85,
    throw: rng.below(10) + 1,
  }
}

test "in any game, the waiting top shows, and a lying pin does unless it's by that or another" {
  set_time_limit(120s)
  house = House.all[each(0..3)]
  var rng = random.new(Int(house)), pins_seen = 0
  tab = open_game()
  choose_house(tab, house)
  for round in 0..12 {
    launches = [any_launch(edit rng), any_launch(edit rng), Launch {}]
    game = game_of(launches, house)
    save_games(tab, [game])
    for button in ["Album", "Try again from visit 3"] { tab.click(button) }
    if round > 0 { tab.click("Give up") }
    tab.store(:local, album_key(game), none)
    wait(500ms)

    expect_whole_waiting_top(tab, Tip.all[(Int(launches[1].tip) + 1) % 3])
    pins = played(house, launches[..2]).rack.pins
    for pin in pins.filter(pin => pin.is_lying()) {
      others = pins.filter(other => other != pin).map(other => other.position()) + [doorstep]
      if others.any(place => place.distance_to(pin.position()) < 55.0) { continue }
      expect points_showing(tab, pin) == pin_points.size
      pins_seen += 1
    }
  }

  expect pins_seen >= 24
}
