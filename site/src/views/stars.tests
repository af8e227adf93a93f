import test_tabs { BrowserTab, css }
import ../helpers { open_game, pay_visit }
import ../rules/samples { sample_code, sample_game }

with test_tabs

// A high-contrast theme gives every star the same color, so these tests read only their shapes.
fn stars_in(tab: BrowserTab, place: Str) -> List<Text> { tab.texts(css("{place} .stars")) }

test "the sample game shows one solid star and two hollow ones, wherever it's shown" {
  set_time_limit(120s)
  tab = open_game()
  for launch in sample_game { pay_visit(tab, launch) }
  expect stars_in(tab, ".ending") == ["★☆☆"]
  expect stars_in(tab, ".street") == ["★☆☆", "☆☆☆", "☆☆☆"]
  tab.click("Album")
  expect stars_in(tab, ".entry") == ["★☆☆"]
  tab.visit("/#{sample_code}")
  expect stars_in(tab, ".invitation") == ["★☆☆"]
}
