import test_tabs { BrowserTab, TestColor, css, open_tab, wait }

// Few frames make a long visit cheap to test.
pub fn open_game() -> BrowserTab {
  tab = open_tab("/")
  tab.set_frame_rate(4)
  wait(500ms)
  tab
}

// The color at a place in the picture's own units, of which there are 840 across.
pub fn color_at(tab: BrowserTab, x: F64, y: F64) -> TestColor {
  scale = tab.bounding_box(css("canvas")).width / 840.0
  tab.color_at(css("canvas"), x * scale, y * scale)
}
