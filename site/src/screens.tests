import test_tabs { BrowserTab, css, role }
import ./helpers { controls, in_entry, open_game, open_on_touch_screen, save_games, text_of }
import ./rules/launch { Launch }
import ./rules/samples { ending_with, friends_code, sample_code }

with test_tabs

const house = css("canvas")

// These are wholly on the screen, and none covers another.
fn expect_in_view(tab: BrowserTab, width: Int, height: Int, targets: [Text]) {
  boxes = targets.map(target => tab.bounding_box(target))
  for i, box in boxes {
    expect box.x >= 0.0 and box.x + box.width <= F64(width)
    expect box.y >= 0.0 and box.y + box.height < F64(height)
    expect not boxes[..i].any(other => other.overlaps(box))
  }

  expect not tab.overflows_horizontally(css("html"))
}

test "in a window of a phone's size, either way up, the house is in view with its buttons" {
  (width, height) = each((320, 568), (390, 800), (667, 375), (800, 390), (932, 430))
  tab = open_game()
  tab.resize(width, height)
  expect_in_view(tab, width, height, [house, "Launch", "Hurry", "Clear away"])
}

test "on a phone, a full album fits, its last game can be watched, and the way out is in view" {
  (width, height) = each((320, 568), (800, 390))
  tab = open_game()
  tab.resize(width, height)
  save_games(tab, [20, 30, 40, 60, 80].map(aim => ending_with(Launch { tip: :cork, aim })))
  tab.click("Album")
  expect_in_view(tab, width, height, ["Back to the house"])
  expect not tab.overflows_horizontally(role(:dialog))
  tab.click(in_entry(5, ".offers > button:first-child"))
  expect_in_view(tab, width, height, [house, "Stop"])
}

test "on a small phone, the house is in view with the buttons that a game or a link needs" {
  set_time_limit(120s)
  (width, height) =
    each((568, 260), (568, 320), (640, 280), (667, 331), (667, 375), (375, 667), (844, 390))

  tab = open_on_touch_screen(width, height)
  expect_in_view(tab, width, height, [house, "Launch", "Hurry", "Clear away"])
  for control in ["Cork", "Counterclockwise", "Turn the sound off"] { tab.click(control) }
  tab.type("Throw", "9")
  expect controls(tab) == "Cork | Counterclockwise | 28° right | 9 of 10"

  tab.visit("/#{sample_code}")
  expect text_of(tab, ".invitation .total") == "110"
  expect_in_view(tab, width, height, [house, css(".invitation .total"), "Watch", "Beat it"])
  expect tab.bounding_box(css(".invitation .total")).y < tab.bounding_box("Watch").y
  tab.click("Watch")
  expect_in_view(tab, width, height, [house, "Stop"])
}

// The narrowest and widest screens of each layout, and some between.
const sideways_widths = [568, 640, 700, 701, 844]

// Nothing may be made smaller to fit. These are the widths of the house and of its row of buttons.
fn least_widths(width: F64, height: F64) -> (F64, F64) {
  if width <= 700.0 {
    (0.7 * height * 840.0 / 664.0, width - 24.0)
  } else {
    (min(width - 400.0, (height - 24.0) * 840.0 / 664.0), 344.0)
  }
}

test "every sideways screen from 568 by 260 shows the house and its buttons, at their full size" {
  set_time_limit(120s)
  width = sideways_widths[each(0..sideways_widths.size)]
  tab = open_on_touch_screen(width, 260)

  // The townhouse has the longest name, and a challenge or a replay adds a banner.
  tab.visit("/#{friends_code}")
  way_in = each("", "Watch", "Beat it")
  if way_in != "" { tab.click(way_in) }
  buttons = tab.texts(css(".go button, .answers button"))
  expect buttons.size == match way_in {
    "" => 2
    "Watch" => 4
    else => 3
  }

  score = [css(".invitation .total")].filter(_ => way_in == "")
  for step in 260..=width by 20 {
    // A layout changes just past a round number.
    for height in [step, step + 1].filter(height => height < width) {
      tab.resize(width, height)
      expect_in_view(tab, width, height, [house] + buttons + score)

      (house_width, row_width) = least_widths(F64(width), F64(height))
      boxes = buttons.map(button => tab.bounding_box(button))
      last = boxes[boxes.size - 1]
      expect tab.bounding_box(house).width > house_width - 0.1
      expect last.x + last.width - boxes[0].x > row_width - 0.1
      expect boxes.all(box => box.height > 43.9)
    }
  }
}
