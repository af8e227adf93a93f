import test_tabs { css, open_tab }

with test_tabs

test "the house is drawn with a wall between two rooms, and a gap for their doorway" {
  tab = open_tab("/")
  wall = tab.color_at(css("canvas"), 280.0, 560.0)
  doorway = tab.color_at(css("canvas"), 280.0, 478.0)
  expect (wall.r, wall.g, wall.b) == (236, 211, 162) and doorway.r < 200
}

test "the best pin is gold, and a penalty pin is black" {
  tab = open_tab("/")
  gold = tab.color_at(css("canvas"), 420.0, 136.0)
  black = tab.color_at(css("canvas"), 150.0, 191.0)
  expect gold.r > 220 and gold.g > 180 and gold.b < 130
  expect max(black.r, black.b) < 90
}
