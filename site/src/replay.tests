import test_tabs { becomes_true, css, wait }
import ./helpers {
  album_scores, choose, controls, figures, floor_sample, open_game, pay_visit, save_bests,
  save_games, saved_texts, text_of, watch_to_the_end,
}
import ./rules/samples { sample_game, sample_launches }

with test_tabs

test "a replay ends as the game did, with the same guest book and trails, and saves nothing" {
  set_time_limit(120s)
  tab = open_game()
  for launch in sample_launches { pay_visit(tab, launch) }

  // The last top takes a while to come wholly to rest.
  wait(8s)
  (guest_book, floor) = (text_of(tab, ".guest-book"), floor_sample(tab))

  // A replay that was entered would beat this.
  save_bests(tab, `{"cottage":5}`)
  saved = saved_texts(tab)
  tab.reload()
  tab.set_frame_rate(4)
  tab.click("Album")
  tab.click("Watch")
  expect figures(tab) == ["0", "1 of 3"] and tab.is_visible("This is a replay")
  watch_to_the_end(tab)
  wait(8s)
  expect figures(tab) == ["110", "3 of 3"] and text_of(tab, ".ending h2") == "The replay is over"
  expect text_of(tab, ".guest-book") == guest_book and floor_sample(tab) == floor
  expect tab.count(css(".placing")) == 0
  expect saved_texts(tab) == saved and album_scores(tab) == ["110"]
}

test "a replay shows each launch, locks the controls, and stops without asking" {
  set_time_limit(120s)
  tab = open_game()
  save_games(tab, [sample_game])
  tab.click("Needle")
  tab.click("Album")
  tab.click("Watch")
  expect ["Launch", "Cork", "Clockwise", "Aim", "Throw"].all(control => tab.is_disabled(control))
  for key in ["t", "s", "left", "up", "l"] { tab.press(key) }
  expect controls(tab) == "Cork | Clockwise | 24° right | 5 of 10" and tab.count(css("li")) == 0
  expect tab.is_focused("Stop")

  // The first visit takes over ten seconds, unless it's hurried.
  tab.press("h")
  expect becomes_true(7s, () => figures(tab) == ["70", "2 of 3"])
  expect controls(tab) == "Bead | Clockwise | 28° right | 5 of 10" and tab.is_disabled("Launch")
  expect tab.is_disabled("Clear away")
  tab.press("c")
  wait(2s)
  expect tab.count(css("li")) == 2 and not tab.has_text(css(".guest-book"), "floor cleared")

  if each(true, false) { tab.click("Stop") } else { tab.press("escape") }
  expect figures(tab) == ["0", "1 of 3"] and tab.is_enabled("Launch")
  expect controls(tab) == "Needle | Clockwise | 28° right | 5 of 10"
  expect not tab.is_visible("This is a replay")
}

test "a replay's next launch waits behind the help" {
  tab = open_game()
  save_games(tab, [sample_game])
  tab.click("Album")
  tab.click("Watch")
  tab.click("How to play")
  wait(3s)
  tab.click("Back to the house")
  expect tab.count(css("li")) == 0
  wait(2s)
  expect tab.count(css("li")) == 1
}

test "watching asks before it ends a game, which goes on just as it was if it's kept" {
  set_time_limit(120s)
  tab = open_game()
  save_games(tab, [sample_game])
  pay_visit(tab, sample_launches[0])
  choose(tab, sample_launches[1])
  before = tab.screen()
  tab.click("Album")
  tab.click("Watch")
  expect tab.is_visible("Give up this game?")
  tab.click("Keep playing")
  tab.press("escape")
  expect tab.screen() == before
  pay_visit(tab, sample_launches[1])
  expect text_of(tab, ".points") == "+70 | +5"
}
