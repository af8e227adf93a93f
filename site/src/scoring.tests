import test_tabs { becomes_true, css, wait }
import ./helpers {
  album_scores, brightness_at, choose, choose_house, figures, open_game, pay_visit, picture,
  stars_in, text_of,
}
import ./rules/launch { Launch }
import ./rules/samples { sample_launches }
import ./rules/vector { at }

with test_tabs

test "a whole game is scored and written up, and can be played again from a clean floor" {
  set_time_limit(120s)
  tab = open_game()
  expect figures(tab) == ["0", "1 of 3"] and tab.count(css("li")) == 0
  hall_floor = List.filled_by(8, i => at(310.0 + 6.0 * F64(i), 520.0))
  dust = hall_floor.map(place => brightness_at(tab, place))

  pay_visit(tab, sample_launches[0])
  expect figures(tab) == ["70", "2 of 3"]
    and tab.is_visible("The rim is down. That visit scored 70.")
  expect text_of(tab, ".rooms") == "Hall, Kitchen, Pantry, Bedroom, Study"
  expect text_of(tab, ".tally span") == "+5 | +10 | +25 | +50 | −20 | +25 | +25 | chinchilla −50"

  pay_visit(tab, sample_launches[1])
  pay_visit(tab, sample_launches[2])
  expect figures(tab) == ["110", "3 of 3"] and not tab.is_visible("Launch")
  expect text_of(tab, ".points") == "+70 | +5 | +35"
  expect tab.texts(css(".launch"))[2] == "Needle, counterclockwise, 40° left, throw 8"
  expect tab.has_text(css(".ending"), "You scored 110, and toppled 12 of the 15 pins worth having.")
  expect tab.has_text(css(".ending"), "The chinchilla was woken once.")
  expect hall_floor.map(place => brightness_at(tab, place)) != dust

  tab.click("Play again")
  tab.type("Aim", "28")
  wait(500ms)
  expect figures(tab) == ["0", "1 of 3"] and tab.count(css("li")) == 0
  expect hall_floor.map(place => brightness_at(tab, place)) == dust
}

test "the chinchilla sleeps on when a top is launched at the other end of the house" {
  set_time_limit(120s)
  tab = open_game()
  choose_house(tab, :townhouse)

  // This leaves a pin skidding beside her basket as the rim comes down.
  pay_visit(tab, Launch { tip: :cork, aim: 28, throw: 4 })
  expect figures(tab) == ["170", "2 of 3"]

  pay_visit(tab, Launch { tip: :needle, aim: 82, throw: 8 })
  expect figures(tab) == ["170", "3 of 3"]
    and tab.is_visible("The rim is down. That visit scored nothing.")
  expect text_of(tab, "li:last-child .tally span") == "+5 | +5 | +10 | −20"
  expect picture(tab).ends_with("the chinchilla asleep")
}

test "a double click launches just one top" {
  tab = open_game()
  tab.double_click("Launch")
  wait(1s)
  expect tab.count(css("li")) == 1 and text_of(tab, ".visit") == "1 of 3"
}

// Throws of 1 and 10 are 160 and 520 mm a second, which cost 2.2% and 22.8% of the useful spin.
test "the gauge shows what a throw will cost, and then runs down" {
  tab = open_game()
  tab.type("Throw", "1")
  expect text_of(tab, ".spin") == "98%"
  tab.type("Throw", "10")
  expect text_of(tab, ".spin") == "78%"
  tab.click("Launch")
  wait(2s)
  expect "50%" < text_of(tab, ".spin") < "76%"
}

test "a visit ends the same way without hurrying, and at another frame rate" {
  set_time_limit(120s)
  tab = open_game()
  tab.set_frame_rate(7)
  choose(tab, sample_launches[0])
  tab.click("Launch")
  wait(6s)
  expect tab.is_disabled("Launch")
  wait(10s)
  expect figures(tab) == ["70", "2 of 3"]
}

test "a top waits while its tab is hidden" {
  tab = open_game()
  tab.click("Launch")
  tab.hide()
  wait(5m)
  tab.show()
  wait(1s)
  expect tab.is_visible("Off it goes. All you can do now is watch.")
}

test "a top waits behind the help, and then scores what it would have anyway" {
  set_time_limit(120s)
  tab = open_game()
  pay_visit(tab, sample_launches[0])
  choose(tab, sample_launches[1])
  tab.click("Launch")
  wait(1s)
  tab.click("How to play")
  spin = text_of(tab, ".spin")
  wait(10s)
  tab.click("Back to the house")
  expect text_of(tab, ".spin") == spin and spin != "0%"
  expect becomes_true(16s, () => tab.is_enabled("Launch"))
  expect text_of(tab, ".points") == "+70 | +5"
}

test "a game below nothing is still a best, and the next game beats it with three stars" {
  set_time_limit(120s)
  tab = open_game()
  for (aim, throw) in [(-80, 4), (40, 10), (-40, 5)] {
    pay_visit(tab, Launch { tip: :cork, aim, throw })
  }

  expect text_of(tab, ".points") == "+20 | −15 | −45" and stars_in(tab, ".ending") == "☆☆☆"
  for sentence in [
    "You scored −40,",
    "The chinchilla never got a wink.",
    "The next star is at 110.",
  ] {
    expect tab.has_text(css(".ending"), sentence)
  }

  expect text_of(tab, ".placing") == "It takes first place in the album."
  expect text_of(tab, ".best") == "−40"

  tab.click("Play again")
  expect tab.attribute("Hurry", "aria-pressed") == "true"
  pay_visit(tab, Launch { tip: :bead, spin: :counterclockwise, aim: 45, throw: 9 })
  pay_visit(tab, Launch { tip: :bead, aim: 25, throw: 8 })
  pay_visit(tab, Launch { tip: :cork, aim: -25, throw: 4 })
  expect text_of(tab, ".points") == "+230 | +55 | +45" and stars_in(tab, ".ending") == "★★★"
  expect text_of(tab, ".ending h2") == "Your best game yet!"
  expect tab.has_text(css(".ending"), "The chinchilla slept through it all.")
  expect not tab.has_text(css(".ending"), "next star") and album_scores(tab) == ["330", "−40"]
}
