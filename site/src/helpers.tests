// What the page tests do to a browser, and read from it. Their games are in rules/samples.tests.
import test_tabs { BrowserTab, TestColor, becomes_true, css, open_blank_tab, open_tab, role, wait }
import ./paint/camera { project }
import ./rules/houses { House }
import ./rules/itinerary { Itinerary }
import ./rules/launch { Launch }
import ./rules/vector { Vector, at }
import ./words

// Playing

// Few frames make a long visit cheap to test.
pub fn open_game(address: Str = "/", browser: Str = "tab") -> BrowserTab {
  tab = open_tab(address, browser: browser)
  tab.set_frame_rate(4)
  wait(500ms)
  tab
}

pub fn open_on_touch_screen(width: Int, height: Int) -> BrowserTab {
  tab = open_blank_tab()
  tab.add_touch_screen()
  tab.visit("/")
  tab.set_frame_rate(1)
  tab.resize(width, height)
  tab
}

pub fn choose_house(tab: BrowserTab, house: House) {
  tab.click(css(".street button .title", text: house.title))
}

// Sets every control, as a player would.
pub fn choose(tab: BrowserTab, launch: Launch) {
  tab.click(words.tip_name(launch.tip))
  tab.click(words.spin_name(launch.spin))
  tab.type("Aim", "{launch.aim}")
  tab.type("Throw", "{launch.throw}")
}

// Launches a top, and waits until its rim is down.
pub fn pay_visit(tab: BrowserTab, launch: Launch) {
  choose(tab, launch)
  hurry(tab)
  tab.click("Launch")
  expect becomes_true(16s, () => tab.has_text(role(:status), "The rim is down."))
}

pub fn watch_to_the_end(tab: BrowserTab) {
  hurry(tab)
  expect becomes_true(50s, () => not tab.is_visible("Stop"))
}

fn hurry(tab: BrowserTab) {
  if tab.attribute("Hurry", "aria-pressed") != "true" { tab.click("Hurry") }
}

// Reading the panel and the album

pub fn text_of(tab: BrowserTab, selector: Str) -> Text { tab.texts(css(selector)).join(" | ") }

pub fn chosen_house(tab: BrowserTab) -> Text { text_of(tab, ".street [aria-pressed=true] .title") }

pub fn figures(tab: BrowserTab) -> List<Text> {
  [".score", ".visit"].map(figure => text_of(tab, figure))
}

pub fn sliders(tab: BrowserTab) -> Text { text_of(tab, ".reading") }

pub fn controls(tab: BrowserTab) -> Text {
  "{text_of(tab, ".choice [aria-pressed=true]")} | {sliders(tab)}"
}

// The one row of stars that's in `place`, which has to read the same to a screen reader.
pub fn stars_in(tab: BrowserTab, place: Str) -> Text {
  row = "{place} .stars"
  earned = text_of(tab, row).split_text("★").list().size - 1
  expect tab.attribute(css(row), "aria-label") == "{earned} of 3 stars"
  text_of(tab, row)
}

// Opens the album, reads it and closes it.
pub fn album_scores(tab: BrowserTab) -> List<Text> {
  tab.click("Album")
  scores = tab.texts(css(".entry .total"))
  tab.click("Back to the house")
  scores
}

pub fn in_entry(place: Int, selector: Str) -> Text { css(".entry:nth-child({place}) {selector}") }

// Reading the picture

// What it says to someone who can't see it.
pub fn picture(tab: BrowserTab) -> Text { tab.name_of(css("canvas")) }

// The color at a place in the picture's own units, of which there are 840 across.
pub fn color_at(tab: BrowserTab, x: F64, y: F64) -> TestColor {
  scale = tab.bounding_box(css("canvas")).width / 840.0
  tab.color_at(css("canvas"), x * scale, y * scale)
}

pub fn brightness_at(tab: BrowserTab, place: Vector) -> Int {
  color = color_at(tab, place.x, place.y)
  color.r + color.g + color.b
}

// The picture's brightness along two lines across the cottage, which miss the chinchilla and the
// doorstep, where something is always moving.
pub fn floor_sample(tab: BrowserTab) -> List<Int> {
  [230.0, 455.0].flat_map(y => {
    List.filled_by(100, i => brightness_at(tab, at(170.0 + 4.0 * F64(i), y)))
  })
}

// Where a point on the floor is in the canvas, in the screen's pixels.
pub fn on_screen(tab: BrowserTab, point: Vector) -> Vector {
  project(point) * (tab.bounding_box(css("canvas")).width / 840.0)
}

// The browser's storage

pub fn album_key(game: Itinerary) -> Text { "album/{game.code()}" }

// Saves games in this order, as another tab would.
pub fn save_games(tab: BrowserTab, games: [Itinerary], is_heard: Bool = true) {
  for number, game in games {
    tab.store(:local, album_key(game), "{number}", is_heard: is_heard)
  }
}

// `bests` is JSON, as in {"cottage":110}.
pub fn save_bests(tab: BrowserTab, bests: Str) {
  tab.store(:local, "records", "\{\"best\":{bests}}")
}

// All that the page has saved.
pub fn saved_texts(tab: BrowserTab) -> List<(Text, Text?)> {
  tab.stored_keys(:local).map(key => (key, tab.stored(:local, key)))
}
