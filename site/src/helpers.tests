// What the page tests do to a browser, and read from it. Their games are in rules/samples.tests.
import test_tabs { BrowserTab, TestColor, becomes_true, css, open_blank_tab, open_tab, role, wait }
import ./paint/camera { project }
import ./rules/itinerary { Itinerary }
import ./rules/launch { Launch }
import ./rules/vector { Vector, at }
import ./words

// Few frames make a long visit cheap to test.
pub fn open_game(address: Str = "/", browser: Str = "tab") -> BrowserTab {
  tab = open_tab(address, browser: browser)
  tab.set_frame_rate(4)
  wait(500ms)
  tab
}

pub fn open_on_touch_screen(width: Int, height: Int) -> BrowserTab {
  tab = open_blank_tab()
  tab.add_touch_screen()
  tab.visit("/")
  tab.set_frame_rate(1)
  tab.resize(width, height)
  tab
}

// The color at a place in the picture's own units, of which there are 840 across.
pub fn color_at(tab: BrowserTab, x: F64, y: F64) -> TestColor {
  scale = tab.bounding_box(css("canvas")).width / 840.0
  tab.color_at(css("canvas"), x * scale, y * scale)
}

pub fn brightness_at(tab: BrowserTab, place: Vector) -> Int {
  color = color_at(tab, place.x, place.y)
  color.r + color.g + color.b
}

// Sets every control, as a player would.
pub fn choose(tab: BrowserTab, launch: Launch) {
  tab.click(words.tip_name(launch.tip))
  tab.click(words.spin_name(launch.spin))
  tab.type("Aim", "{launch.aim}")
  tab.type("Throw", "{launch.throw}")
}

// Where a point on the floor is in the canvas, in the screen's pixels.
pub fn on_screen(tab: BrowserTab, point: Vector) -> Vector {
  project(point) * (tab.bounding_box(css("canvas")).width / 840.0)
}

// Launches a top, and waits until its rim is down.
pub fn pay_visit(tab: BrowserTab, launch: Launch) {
  choose(tab, launch)
  if tab.attribute("Hurry", "aria-pressed") != "true" { tab.click("Hurry") }
  tab.click("Launch")
  expect becomes_true(16s, () => tab.has_text(role(:status), "The rim is down."))
}

pub fn text_of(tab: BrowserTab, selector: Str) -> Text { tab.texts(css(selector)).join(" | ") }

pub fn house_button(title: Str) -> Text { css(".street button .title", text: title) }

// Saves games in the cottage, in this order, as another tab would.
pub fn save_games(tab: BrowserTab, games: [[Launch; 3]], is_heard: Bool = true) {
  for number, launches in games {
    code = Itinerary { house: :cottage, launches }.code()
    tab.store(:local, "album/{code}", "{number}", is_heard: is_heard)
  }
}

// Opens the album, reads it and closes it.
pub fn album_scores(tab: BrowserTab) -> List<Text> {
  tab.click("Album")
  scores = tab.texts(css(".entry .total"))
  tab.click("Back to the house")
  scores
}

pub fn figures(tab: BrowserTab) -> List<Text> {
  [".score", ".visit"].map(figure => text_of(tab, figure))
}

pub fn controls(tab: BrowserTab) -> Text { text_of(tab, ".choice [aria-pressed=true], .reading") }

pub fn in_entry(place: Int, selector: Str) -> Text { css(".entry:nth-child({place}) {selector}") }

// The picture's brightness along two lines across the cottage, which miss the chinchilla and the
// doorstep, where something is always moving.
pub fn floor_sample(tab: BrowserTab) -> List<Int> {
  [230.0, 455.0].flat_map(y => {
    List.filled_by(100, i => brightness_at(tab, at(170.0 + 4.0 * F64(i), y)))
  })
}

pub fn watch_to_the_end(tab: BrowserTab) {
  if tab.attribute("Hurry", "aria-pressed") != "true" { tab.click("Hurry") }
  expect becomes_true(50s, () => not tab.is_visible("Stop"))
}

// All that the page has saved.
pub fn saved_texts(tab: BrowserTab) -> List<(Text, Text?)> {
  tab.stored_keys(:local).map(key => (key, tab.stored(:local, key)))
}

pub fn chosen_house(tab: BrowserTab) -> Text { text_of(tab, ".street [aria-pressed=true] .title") }
