import test_tabs { becomes_true, css, role, wait }
import ./helpers {
  album_scores, choose, choose_house, open_game, pay_visit, save_bests, save_games, stars_in,
  text_of,
}
import ./rules/houses { House }
import ./rules/launch { Launch }
import ./rules/samples {
  cleared_code, cleared_launches, ending_with, game_of, played, sample_code, sample_launches,
}

with test_tabs

test "a finished game takes a place in its own house's album, and outlasts a reload" {
  set_time_limit(120s)
  tab = open_game()
  expect album_scores(tab).is_empty()
  for launch in sample_launches { pay_visit(tab, launch) }
  expect text_of(tab, ".placing") == "It takes first place in the album."

  // Albums that are already saved are in this form.
  expect tab.stored(:local, "album/{sample_code}") == "1"

  tab.reload()
  tab.press("a")
  expect text_of(tab, ".entry .total") == "110" and stars_in(tab, ".entry") == "★☆☆"
  expect text_of(tab, ".entry dd") == "+70 | +5 | +35"
  expect tab.texts(css(".entry dt")) == [
    "Cork, clockwise, 24° right, throw 5",
    "Bead, clockwise, 28° right, throw 5",
    "Needle, counterclockwise, 40° left, throw 8",
  ]

  tab.press("escape")
  for house in [House.townhouse, :manor] {
    choose_house(tab, house)
    expect album_scores(tab).is_empty()
  }
}

test "a game with clearings counts like any other, and is kept and sent with them" {
  set_time_limit(120s)
  tab = open_game()
  save_games(tab, [game_of(cleared_launches)])
  for launch in cleared_launches {
    tab.press("c")
    pay_visit(tab, launch)
  }

  expect text_of(tab, ".best") == "220"
    and tab.has_text(css(".ending"), "toppled 12 of the 15 pins")
  expect text_of(tab, ".placing") == "It takes first place in the album."
  expect tab.stored(:local, "album/{cleared_code}") == "1"
  tab.click("Copy link")
  expect (tab.copied() else "").ends_with("/#{cleared_code}")

  tab.reload()
  tab.click("Album")
  expect text_of(tab, ".entry .total") == "220 | 180"
  expect text_of(tab, ".entry dd") == "+70 | +130 | +20 | +70 | +80 | +30"
  expect tab.texts(css(".entry dt")).map(line => line.ends_with(", floor cleared"))
    == [false, true, true, false, false, false]
}

test "a best from before the album stays, with its stars, but has no entry" {
  set_time_limit(120s)
  tab = open_game()
  save_bests(tab, `{"cottage":300}`)
  tab.reload()
  tab.set_frame_rate(4)
  expect text_of(tab, ".best") == "300" and album_scores(tab).is_empty()
  expect stars_in(tab, ".street [aria-pressed=true]") == "★★★"
  for launch in sample_launches { pay_visit(tab, launch) }
  expect text_of(tab, ".placing") == "It takes first place in the album."
  expect text_of(tab, ".best") == "300" and text_of(tab, ".ending h2") == "The visiting is over"
  expect album_scores(tab) == ["110"]
}

test "an entry that can't be read is left out, and costs no other entry or best" {
  set_time_limit(120s)
  tab = open_game()
  save_bests(tab, `{"manor":155}`)
  save_games(tab, [ending_with(Launch { tip: :cork, aim: 30 })])
  for (damaged, number) in [
    ("cottage/cork,2", "1"),
    ("nonsense", "9223372036854775807"),
    (sample_code.replace("24", "86"), "2"),
    (sample_code.replace("24", "25"), "soon"),
  ] {
    tab.store(:local, "album/{damaged}", number)
  }

  expect album_scores(tab) == ["245"]
  for launch in sample_launches { pay_visit(tab, launch) }
  tab.reload()
  expect album_scores(tab) == ["245", "110"]
  expect tab.stored(:local, "records") == `{"best":{"manor":155,"cottage":110}}`
}

test "two tabs that finish in one house at the same moment keep each other's games" {
  set_time_limit(120s)
  tabs = [open_game(), open_game()]
  last = Launch { tip: :cork, aim: 60, throw: 10 }
  games = [sample_launches[1], Launch { tip: :cork, aim: 30 }].map(second => [
    sample_launches[0],
    second,
    last,
  ])
  for i, tab in tabs {
    for launch in games[i][..2] { pay_visit(tab, launch) }
    choose(tab, last)
  }

  for tab in tabs { tab.click("Launch") }
  expect becomes_true(16s, () => tabs.all(tab => tab.count(css(".ending")) == 1))
  scores = games.map(game => played(:cottage, game).score()).sorted().reversed()
  for tab in tabs { expect album_scores(tab) == scores.map(score => "{score}") }
  tabs[0].reload()
  expect album_scores(tabs[0]).size == 2
}

test "the fifth game goes only once a better one has been saved, even by a tab that was out of touch" {
  set_time_limit(120s)
  (is_full, sentence, fifth) = each(
    (false, "It takes fifth place in the album.", "110"),
    (true, "This browser wouldn't save it in the album.", "25"),
  )

  tab = open_game()
  lasts = [(30, 5), (40, 8), (80, 5), (20, 5), (-50, 3)]
  games = lasts.map(((aim, throw)) => ending_with(Launch { tip: :cork, aim, throw }))
  save_games(tab, games, is_heard: false)
  tab.set_storage_full(is_full)
  for launch in sample_launches { pay_visit(tab, launch) }
  expect text_of(tab, ".placing") == sentence
  expect tab.stored_keys(:local).count(key => key.starts_with("album/")) == 5
  tab.reload()
  expect album_scores(tab) == ["245", "140", "135", "125", fifth]
}

test "a top waits behind the album" {
  tab = open_game()
  tab.click("Launch")
  wait(1s)
  tab.click("Album")
  spin = text_of(tab, ".spin")
  wait(5s)
  expect text_of(tab, ".spin") == spin and tab.has_text(role(:dialog), "nothing here yet")
  tab.click("Back to the house")
  wait(2s)
  expect text_of(tab, ".spin") != spin
}
