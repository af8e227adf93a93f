import test_tabs { becomes_true, css, role, wait }
import ./helpers {
  choose, choose_house, chosen_house, color_at, open_game, pay_visit, save_bests, stars_in, text_of,
}
import ./rules/houses { House }
import ./rules/launch { Launch }
import ./rules/samples { played, sample_launches }

with test_tabs

// A cork that's thrown hard soon tires.
const brief_launch = Launch { tip: :cork, aim: 60, throw: 10 }

fn brief_score(house: House) -> Int { played(house, [brief_launch; 3]).score() }

test "choosing another house draws it, and shows its own best and stars" {
  tab = open_game()
  save_bests(tab, `{"cottage":200,"manor":155}`)
  expect text_of(tab, ".best") == "200"
  expect stars_in(tab, ".street [aria-pressed=true]") == "★★☆"
  choose_house(tab, :manor)
  wait(500ms)
  expect chosen_house(tab) == "Manor" and text_of(tab, ".best") == "155"
  expect stars_in(tab, ".street [aria-pressed=true]") == "★☆☆"

  // The cottage has a blue pantry here, and the manor has the boards of its gallery.
  floor = color_at(tab, 200.0, 200.0)
  expect floor.r > floor.b + 40
  choose_house(tab, :townhouse)
  expect text_of(tab, ".best") == "–"
}

test "leaving a game that's under way has to be confirmed, and keeps no score" {
  tab = open_game()
  tab.click("Launch")
  wait(2s)
  choose_house(tab, :cottage)
  expect not tab.is_visible("Give up this game?")
  choose_house(tab, :manor)
  expect tab.is_visible("Give up this game?")
  tab.click("Keep playing")
  expect chosen_house(tab) == "Cottage" and tab.count(css("li")) == 1

  choose_house(tab, :manor)
  tab.click("Give up")
  expect chosen_house(tab) == "Manor" and tab.count(css("li")) == 0
  expect tab.is_enabled("Launch") and tab.stored(:local, "records") is none
}

test "a finished game sets a new best only if it beats the old one, and that outlasts a reload" {
  set_time_limit(120s)
  (earlier, heading, best) =
    each((105, "Your best game yet!", "110"), (115, "The visiting is over", "115"))

  tab = open_game()
  save_bests(tab, "\{\"cottage\":{earlier}}")
  for launch in sample_launches { pay_visit(tab, launch) }
  expect text_of(tab, ".ending h2") == heading and tab.is_visible("The next star is at 200.")
  expect stars_in(tab, ".rating") == "★☆☆"
  tab.reload()
  expect text_of(tab, ".best") == best
}

test "a score is entered when the third rim comes down, and neither before nor again" {
  set_time_limit(120s)
  tab = open_game()
  for launch in sample_launches[..2] { pay_visit(tab, launch) }
  choose(tab, sample_launches[2])
  tab.click("Launch")
  expect becomes_true(16s, () => {
    is_over = tab.count(css(".ending")) == 1
    expect (tab.stored(:local, "records") is not none) == is_over
    is_over
  })

  expect tab.stored(:local, "records") == `{"best":{"cottage":110}}`

  // A second entry would beat this.
  save_bests(tab, `{"cottage":5}`)
  tab.press("l")
  wait(3s)
  tab.click("Play again")
  wait(1s)
  expect text_of(tab, ".best") == "5"
}

test "a game that's given up in its last visit enters nothing, and the next is entered in full" {
  set_time_limit(120s)
  tab = open_game()
  for launch in sample_launches[..2] { pay_visit(tab, launch) }
  tab.click("Launch")
  choose_house(tab, :manor)

  // This is long enough for any visit to end, if it went on behind the question.
  wait(16s)
  tab.click("Give up")
  expect tab.stored(:local, "records") is none

  for _ in 0..3 { pay_visit(tab, brief_launch) }
  expect tab.stored(:local, "records") == "\{\"best\":\{\"manor\":{brief_score(:manor)}}}"
}

test "two tabs that play at once each keep their score" {
  set_time_limit(120s)
  tabs = [open_game(), open_game()]
  choose_house(tabs[1], :manor)
  for tab in tabs {
    choose(tab, brief_launch)
    tab.click("Hurry")
  }

  for _ in 0..3 {
    for tab in tabs { tab.click("Launch") }
    expect becomes_true(16s, () => tabs.all(tab => tab.has_text(role(:status), "The rim is down.")))
  }

  tabs[0].reload()
  expect text_of(tabs[0], ".best") == "{brief_score(:cottage)}"
  choose_house(tabs[0], :manor)
  expect text_of(tabs[0], ".best") == "{brief_score(:manor)}"
}

test "records that can't be read are treated as none" {
  tab = open_game()
  save_bests(tab, "\"nonsense\"")
  tab.reload()
  expect text_of(tab, ".best") == "–" and tab.is_enabled("Launch")
}

test "the lowest best that can be read doesn't blank the scoreboard" {
  tab = open_game()
  save_bests(tab, `{"cottage":-9223372036854775808}`)
  tab.reload()
  expect text_of(tab, ".best") == "−9223372036854775808" and text_of(tab, ".score") == "0"
}
