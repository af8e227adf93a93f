import test_tabs { wait }
import ./helpers { open_game }

test "a better pin has a longer chime" {
  expect [5, 10, 25, 75, 150].map(value => chime(value).size) == [1, 2, 3, 4, 5]
}

test "tiny kicks are silent, and no kick is loud" {
  expect knock(5.0).is_empty() and knock(2000.0)[0].volume == 0.3
}

test "sound can be turned off in the middle of a visit, and stays off" with test_tabs {
  tab = open_game()
  tab.click("Launch")
  wait(2s)
  tab.click("Turn the sound off")
  wait(1s)
  tab.reload()
  tab.click("Turn the sound on")
  expect tab.is_visible("Turn the sound off")
}

test "M switches the sound, and the choice outlasts a reload" with test_tabs {
  tab = open_game()
  tab.press("m")
  expect tab.is_visible("Turn the sound on")
  tab.reload()
  expect tab.is_visible("Turn the sound on")
  tab.press("m")
  expect tab.is_visible("Turn the sound off")
}
