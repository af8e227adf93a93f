import test_tabs { css, open_tab }

with test_tabs

test "the house is drawn with a wall between two rooms, and a gap for their doorway" {
  tab = open_tab("/")
  wall = tab.color_at(css("canvas"), 280.0, 560.0)
  doorway = tab.color_at(css("canvas"), 280.0, 478.0)
  expect (wall.r, wall.g, wall.b) == (236, 211, 162) and doorway.r < 200
}
