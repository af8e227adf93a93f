import test_tabs { BrowserTab, css, wait }
import ./helpers {
  album_scores, choose, controls, figures, floor_sample, in_entry, open_game, pay_visit, picture,
  save_games, stars_in, text_of,
}
import ./rules/launch { Launch }
import ./rules/samples { cleared_game, cleared_launches, sample_game, sample_launches }

with test_tabs

// The sample game is the only one with this score, or else the earlier of two.
fn retry_sample(tab: BrowserTab, visit: Int) {
  place = (album_scores(tab).find("110") else panic("the sample game is in the album")) + 1
  tab.click("Album")
  tab.click(in_entry(place, "[aria-label='Try again from visit {visit}']"))
}

test "a game that's tried again stands as it did, and isn't added if it ends the same way" {
  set_time_limit(120s)
  tab = open_game()
  save_games(tab, [sample_game])
  retry_sample(tab, 2)
  expect figures(tab) == ["70", "2 of 3"] and picture(tab).ends_with("awake")
  expect controls(tab) == "Bead | Clockwise | 28° right | 5 of 10"
  expect text_of(tab, ".rooms") == "Hall, Kitchen, Pantry, Bedroom, Study"
  for launch in sample_launches[1..] { pay_visit(tab, launch) }
  expect figures(tab) == ["110", "3 of 3"] and album_scores(tab) == ["110"]
  expect text_of(tab, ".placing") == "It's already in the album."

  tab.click("Try again from visit 1")
  expect figures(tab) == ["0", "1 of 3"]
    and controls(tab) == "Cork | Clockwise | 24° right | 5 of 10"
}

test "bettering the last visit fills the album, and tying its fifth isn't enough" {
  set_time_limit(120s)
  tying = Launch { tip: :needle, spin: :counterclockwise, aim: -50, throw: 8 }
  tab = open_game()
  save_games(tab, [sample_game])
  retry_sample(tab, 3)
  expect figures(tab) == ["75", "3 of 3"] and picture(tab).ends_with("asleep")
  pay_visit(tab, Launch { tip: :cork, aim: 30 })
  expect text_of(tab, ".points") == "+70 | +5 | +170" and text_of(tab, ".best") == "245"
  expect text_of(tab, ".placing") == "It takes first place in the album."
  expect stars_in(tab, ".rating") == "★★☆"
  expect album_scores(tab) == ["245", "110"]

  for (launch, score, place) in [
    (tying, "110", "third"),
    (Launch { tip: :cork, aim: -50, throw: 3 }, "25", "fourth"),
    (Launch { tip: :cork, aim: 20 }, "125", "second"),
    (Launch { tip: :cork, aim: 80 }, "135", "second"),
    (Launch { tip: :cork, aim: 40, throw: 8 }, "140", "second"),
    (tying, "110", "no"),
  ] {
    retry_sample(tab, 3)
    expect controls(tab) == "Needle | Counterclockwise | 40° left | 8 of 10"
    pay_visit(tab, launch)
    expect text_of(tab, ".score") == score
    expect text_of(tab, ".placing") == "It takes {place} place in the album."
  }

  tab.reload()
  expect album_scores(tab) == ["245", "140", "135", "125", "110"]
  tab.click("Album")
  expect tab.has_text(in_entry(5, "dt"), "Needle, counterclockwise, 40° left, throw 8")
}

test "trying again asks first, and then shows that game's trails and dots, and none of the last's" {
  set_time_limit(120s)
  tab = open_game()
  save_games(tab, [sample_game])
  pay_visit(tab, sample_launches[0])
  choose(tab, sample_launches[1])
  wait(3s)
  by_hand = floor_sample(tab)

  // This is as far along as the game that will replace it, and its clock is behind that one's.
  tab.reload()
  tab.set_frame_rate(4)
  pay_visit(tab, Launch { tip: :cork, aim: 60, throw: 10 })
  choose(tab, sample_launches[1])
  wait(500ms)
  expect floor_sample(tab) != by_hand
  retry_sample(tab, 2)
  tab.click("Give up")
  wait(3s)
  expect floor_sample(tab) == by_hand
}

test "trying again repeats the earlier clearings, and leaves the next one to the player" {
  set_time_limit(120s)
  tab = open_game()
  save_games(tab, [cleared_game])
  tab.click("Album")
  tab.click("Try again from visit 3")
  expect figures(tab) == ["200", "3 of 3"] and tab.is_enabled("Clear away")
  pay_visit(tab, cleared_launches[2])
  expect text_of(tab, ".points") == "+70 | +130 | +30" and album_scores(tab) == ["230", "220"]
  expect tab.texts(css(".launch")).map(line => line.ends_with(", floor cleared"))
    == [false, true, false]
}
