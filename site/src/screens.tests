import test_tabs { BrowserTab, css, open_blank_tab }
import ./helpers { controls, sample_code, text_of }

with test_tabs

fn open_on_touch_screen(width: Int, height: Int) -> BrowserTab {
  tab = open_blank_tab()
  tab.add_touch_screen()
  tab.visit("/")
  tab.set_frame_rate(1)
  tab.resize(width, height)
  tab
}

// The house and these are wholly on the screen, and none covers another.
fn expect_in_view(tab: BrowserTab, width: Int, height: Int, targets: [Text]) {
  boxes = ([css("canvas")] + targets).map(target => tab.bounding_box(target))
  for i, box in boxes {
    expect box.x >= 0.0 and box.x + box.width <= F64(width)
    expect box.y >= 0.0 and box.y + box.height <= F64(height)
    expect not boxes[..i].any(other => other.overlaps(box))
  }

  expect not tab.overflows_horizontally(css("html"))
}

test "on a small phone, the house is in view with the buttons that a game or a link needs" {
  set_time_limit(120s)
  (width, height) =
    each((568, 260), (568, 320), (640, 280), (667, 331), (667, 375), (375, 667), (844, 390))

  tab = open_on_touch_screen(width, height)
  expect_in_view(tab, width, height, ["Launch", "Hurry", "Clear away"])
  for control in ["Cork", "Counterclockwise", "Turn the sound off"] { tab.click(control) }
  tab.type("Throw", "9")
  expect controls(tab) == "Cork | Counterclockwise | 28° right | 9 of 10"

  tab.visit("/#{sample_code}")
  expect text_of(tab, ".invitation .total") == "110"
  expect_in_view(tab, width, height, [css(".invitation .total"), "Watch", "Beat it"])
  tab.click("Watch")
  expect_in_view(tab, width, height, ["Stop"])
}
