import test_tabs { becomes_true, css, wait }
import ./helpers {
  controls, figures, in_entry, on_screen, open_game, pay_visit, sample_game, save_games, text_of,
}
import ./rules/vector { at }

with test_tabs

test "a double click on Try again from brings back the launch that was made" {
  set_time_limit(120s)
  tab = open_game()
  save_games(tab, [sample_game])
  tab.click("Album")
  tab.double_click("Try again from visit 3")
  expect controls(tab) == "Needle | Counterclockwise | 40° left | 8 of 10"
  expect figures(tab) == ["75", "3 of 3"]
  tab.click("Launch")
  tab.click("Hurry")
  expect becomes_true(16s, () => tab.is_visible("It's already in the album."))
  expect text_of(tab, ".points") == "+70 | +5 | +35"

  tab.click("Album")
  tab.double_click(in_entry(1, "[aria-label='Try again from visit 2']"))
  expect controls(tab) == "Bead | Clockwise | 28° right | 5 of 10"
  expect figures(tab) == ["70", "2 of 3"]
}

test "a double click that closes a dialog leaves the game alone, and the floor still aims" {
  set_time_limit(120s)
  tab = open_game()
  pay_visit(tab, sample_game[0])
  for (opener, closer) in [
    ("Start again", "Keep playing"),
    ("Album", "Back to the house"),
    ("How to play", "Back to the house"),
  ] {
    tab.click(opener)
    tab.double_click(closer)
    expect controls(tab) == "Cork | Clockwise | 24° right | 5 of 10"
    expect figures(tab) == ["70", "2 of 3"] and tab.is_enabled("Clear away")
  }

  wait(1s)
  (near, far) = (on_screen(tab, at(400.0, 456.0)), on_screen(tab, at(200.0, 436.0)))
  tab.point_at(css("canvas"), near.x, near.y)
  tab.pointer_down()
  tab.pointer_up()
  expect text_of(tab, ".reading") == "Straight | 5 of 10"
  tab.point_at(css("canvas"), far.x, far.y)
  tab.double_click(css("canvas"))
  expect text_of(tab, ".reading") == "45° left | 8 of 10"
}
