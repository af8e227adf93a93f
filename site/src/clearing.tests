import test_tabs { BrowserTab, becomes_true, css, wait }
import ./helpers {
  brightness_at, choose, choose_house, controls, figures, open_game, pay_visit, picture, text_of,
}
import ./paint/camera { project }
import ./rules/launch { Launch }
import ./rules/samples { played, sample_launches, waking_launch }

with test_tabs

// The picture's brightness at each pin that the sample game's first visit leaves lying.
fn lying_places(tab: BrowserTab) -> List<Int> {
  lying = played(:cottage, sample_launches[..1]).rack.pins.filter(pin => pin.is_lying())
  lying.map(pin => brightness_at(tab, project(pin.position(), height: 6.0)))
}

test "Clear away waits for the rim, and then takes the lying pins and nothing else" {
  set_time_limit(120s)
  tab = open_game()
  expect tab.is_disabled("Clear away")
  tab.press("c")
  choose(tab, sample_launches[0])
  for key in ["h", "l"] { tab.press(key) }
  expect becomes_true(16s, () => tab.count(css(".tally span")) >= 2)
  expect tab.is_disabled("Clear away") and tab.is_disabled("Launch")
  tab.press("c")
  expect becomes_true(16s, () => tab.is_enabled("Launch"))
  wait(3s)

  trail = played(:cottage, sample_launches[..1]).visits[0].trail
  swept = [150, 300, 450].map(i => project(trail[i]))
  (pins, trail_colors) = (lying_places(tab), swept.map(place => brightness_at(tab, place)))
  tab.click("Clear away")
  wait(500ms)
  expect pins.size == 7
  for i, brightness in lying_places(tab) { expect brightness != pins[i] }
  expect swept.map(place => brightness_at(tab, place)) == trail_colors
  expect picture(tab) == "The cottage, with 11 pins standing and the chinchilla awake"
  expect figures(tab) == ["70", "2 of 3"] and tab.is_disabled("Clear away")
  expect controls(tab) == "Cork | Clockwise | 24° right | 5 of 10"
  expect text_of(tab, ".launch") == "Cork, clockwise, 24° right, throw 5"

  // The button that had the focus is now disabled, and the keys still work.
  tab.press("l")
  expect tab.count(css("li")) == 2
}

test "on a cleared floor she sleeps, and the guest book says which visit had it" {
  set_time_limit(120s)
  (clears, tally, points, score, note) = each(
    (false, "+5 | +100 | +25 | chinchilla −50", "+80", "150", ""),
    (true, "+5 | +100 | +25", "+130", "200", ", floor cleared"),
  )

  tab = open_game()
  pay_visit(tab, sample_launches[0])
  if clears { tab.click("Clear away") }
  pay_visit(tab, waking_launch)
  expect text_of(tab, "li:nth-child(2) .tally span") == tally
  expect text_of(tab, ".points") == "+70 | {points}" and text_of(tab, ".score") == score
  expect tab.is_enabled("Clear away")
  tab.click("Launch")
  expect tab.texts(css(".launch")) == [
    "Cork, clockwise, 24° right, throw 5",
    "Cork, counterclockwise, 60° right, throw 8{note}",
    "Cork, counterclockwise, 60° right, throw 8",
  ]
}

test "C clears too, but not behind the help or as part of a copy" {
  set_time_limit(120s)
  (clears, points, score) = each((false, "+135", "205"), (true, "+35", "105"))
  tab = open_game()
  pay_visit(tab, sample_launches[0])
  tab.press("control+c")
  tab.click("How to play")
  tab.press("c")
  tab.click("Back to the house")
  if clears { tab.press("c") }
  pay_visit(tab, Launch { tip: :bead, spin: :counterclockwise, aim: 50 })
  expect text_of(tab, ".points") == "+70 | {points}" and text_of(tab, ".score") == score
  expect tab.texts(css(".tally span")).has("+100") == not clears
}

test "a visit that topples nothing leaves nothing to clear, and a new game has every pin" {
  set_time_limit(120s)
  tab = open_game()
  pay_visit(tab, sample_launches[0])
  tab.click("Clear away")
  pay_visit(tab, Launch { tip: :cork, aim: -70, throw: 2 })
  expect text_of(tab, "li:nth-child(2) .tally span") == "chinchilla −50"
  expect text_of(tab, ".score") == "20" and tab.is_disabled("Clear away")
  tab.click("Start again")
  tab.click("Give up")
  expect picture(tab) == "The cottage, with 18 pins standing and the chinchilla asleep"
}

test "the manor's pins can be cleared" {
  set_time_limit(120s)
  (clears, points, score) = each((false, "+10", "45"), (true, "+25", "60"))
  tab = open_game()
  choose_house(tab, :manor)
  pay_visit(tab, Launch { tip: :cork, aim: 60, throw: 10 })
  if clears { tab.click("Clear away") }
  pay_visit(tab, Launch { tip: :bead, aim: 80, throw: 8 })
  expect text_of(tab, ".points") == "+35 | {points}" and text_of(tab, ".score") == score
}

// This top would send a lying pin into a standing one, and so miss it. With none, it glances off.
test "the dots follow a clearing" {
  set_time_limit(120s)
  launch = Launch { tip: :needle, aim: 29, throw: 10 }
  var game = played(:cottage, sample_launches[..1])
  old_dot = project(game.foresee(launch, 170)[54])
  game.clear_away()
  new_dot = project(game.foresee(launch, 170)[54])

  tab = open_game()
  pay_visit(tab, sample_launches[0])
  choose(tab, launch)
  wait(3s)
  dot = 0xff + 0xe9 + 0xa6
  expect brightness_at(tab, old_dot) == dot and brightness_at(tab, new_dot) != dot
  tab.click("Clear away")
  wait(500ms)
  expect brightness_at(tab, old_dot) != dot and brightness_at(tab, new_dot) == dot
}
