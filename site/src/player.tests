// What a player does at the page, for its tests. Places on the chart are given in cells.
import test_tabs { BrowserTab, TestColor, becomes_true, css, open_blank_tab, wait }

pub const chart = "#chart"

pub fn open_game() -> BrowserTab {
  tab = open_blank_tab()
  tab.set_frame_rate(4)
  tab.visit("/")
  tab
}

pub fn pixels(tab: BrowserTab, cells: F64) -> F64 {
  cells * tab.bounding_box(css(chart)).width / 16.0
}

pub fn point(tab: BrowserTab, x: F64, y: F64) {
  tab.point_at(css(chart), pixels(tab, x), pixels(tab, y))
}

// Drags through these corners, and keeps the button down.
pub fn begin_stroke(tab: BrowserTab, corners: [(Int, Int)]) {
  for i, (x, y) in corners {
    point(tab, F64(x), F64(y))
    if i == 0 { tab.pointer_down() }
  }
}

pub fn draw(tab: BrowserTab, corners: [(Int, Int)]) {
  begin_stroke(tab, corners)
  tab.pointer_up()
}

pub fn tap(tab: BrowserTab, x: F64, y: F64) {
  point(tab, x, y)
  tab.pointer_down()
  tab.pointer_up()
}

pub fn start_tide(tab: BrowserTab) { tab.click(css(".controls .primary")) }

pub fn run_tide(tab: BrowserTab) {
  start_tide(tab)
  expect becomes_true(30s, () => not tab.has_text(css(".advice"), "The tide is running"))
}

pub fn text_of(tab: BrowserTab, selector: Str) -> Text { tab.texts(css(selector)).join("|") }

pub fn color(tab: BrowserTab, x: F64, y: F64) -> TestColor {
  wait(500ms)
  tab.color_at(css(chart), pixels(tab, x), pixels(tab, y))
}

pub fn is_snow(color: TestColor) -> Bool { color.r > 200 and color.g > 220 and color.b > 220 }
pub fn is_water(color: TestColor) -> Bool { color.r < 60 and color.b > color.r + 30 }

// The cut that wins the first level, for a length of 3.
pub const first_notch: List<(Int, Int)> = [(7, 4), (7, 5), (8, 5), (8, 4)]

pub fn choose_level(tab: BrowserTab, number: Int) {
  tab.click("Levels")
  tab.click(css(".atlas li:nth-child({number}) button"))
}

pub fn stars_in(tab: BrowserTab, selector: Str) -> Int { tab.count(css("{selector} .earned")) }
