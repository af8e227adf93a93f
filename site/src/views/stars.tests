import test_tabs
import ../helpers { open_game, pay_visit, stars_in }
import ../rules/samples { sample_code, sample_launches }

with test_tabs

// A high-contrast theme gives every star the same color, so this reads their shapes.
test "the sample game shows one solid star and two hollow ones, wherever it's shown" {
  set_time_limit(120s)
  tab = open_game()
  for launch in sample_launches { pay_visit(tab, launch) }
  expect stars_in(tab, ".ending") == "★☆☆"
  expect [1, 2, 3].map(n => stars_in(tab, ".street > :nth-child({n})")) == ["★☆☆", "☆☆☆", "☆☆☆"]
  tab.click("Album")
  expect stars_in(tab, ".entry") == "★☆☆"
  tab.visit("/#{sample_code}")
  expect stars_in(tab, ".invitation") == "★☆☆"
}
