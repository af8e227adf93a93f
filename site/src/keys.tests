import test_tabs { css, role, wait }
import ./helpers { open_game, save_games, sliders, text_of }
import ./rules/samples { sample_game }

with test_tabs

test "a launch can be chosen and made from the keyboard, and not changed afterward" {
  tab = open_game()
  for key in ["t", "s", "left", "left", "left", "right", "up", "up", "down", "l"] { tab.press(key) }
  expect text_of(tab, ".launch") == "Cork, counterclockwise, 26° right, throw 6"
  for key in ["t", "s", "left", "up", "l"] { tab.press(key) }
  expect text_of(tab, ".launch") == "Cork, counterclockwise, 26° right, throw 6"
  expect sliders(tab) == "26° right | 6 of 10"
}

test "the arrows stop at the ends of their ranges" {
  tab = open_game()
  tab.type("Aim", "85")
  tab.type("Throw", "1")
  tab.click("Cork")
  for key in ["right", "down", "t"] { tab.press(key) }
  expect sliders(tab) == "85° right | 1 of 10"
  expect tab.attribute("Needle", "aria-pressed") == "true"
}

test "a slider that has the focus keeps the arrows to itself" {
  tab = open_game()
  tab.press_in("Throw", "left")
  expect sliders(tab) == "28° right | 4 of 10"
}

test "holding L launches only one top" {
  tab = open_game()
  for key in ["t", "h"] { tab.press(key) }
  tab.key_down("l")
  wait(6s)
  tab.key_repeat("l")
  expect tab.is_enabled("Launch") and text_of(tab, ".visit") == "2 of 3"
}

test "starting again in the middle of a visit asks first, and the top waits for the answer" {
  tab = open_game()
  tab.press("l")
  wait(2s)
  tab.click("Start again")
  spin = text_of(tab, ".spin")
  wait(2s)
  expect text_of(tab, ".spin") == spin
  tab.click("Keep playing")
  tab.press("n")
  tab.click("Give up")
  expect text_of(tab, ".score") == "0" and tab.is_enabled("Launch")
}

test "the help gives the rules and the keys, which do nothing until it's closed" {
  tab = open_game()
  tab.click("How to play")
  expect tab.has_text(role(:dialog), "loses 50") and tab.has_text(role(:dialog), "Reverse the spin")
  tab.press("l")
  tab.click("Back to the house")
  expect tab.is_enabled("Launch") and not tab.is_visible(role(:dialog))
}

test "the help explains clearing away and the album" {
  tab = open_game()
  tab.click("How to play")
  expect tab.texts(css(".help strong"))
    == ["Clear away", "Watch", "Try again from", "Copy link", "Beat it"]
  expect tab.has_text(role(:dialog), "Open the album")
  expect text_of(tab, ".keys dl > div:nth-child(3) :is(dt, dd)") == "Clear away | C"
}

test "a kept game can be watched, tried again and sent from the keyboard" {
  tab = open_game()
  save_games(tab, [sample_game])
  for key in ["a", "tab", "enter"] { tab.press(key) }
  expect tab.is_visible("This is a replay") and tab.is_focused("Stop")
  for key in ["enter", "a", "tab", "tab", "enter"] { tab.press(key) }
  expect tab.is_visible("The link is copied.")
  for key in ["tab", "tab", "enter", "l"] { tab.press(key) }
  expect text_of(tab, ".visit") == "2 of 3" and tab.count(css("li")) == 2
}
