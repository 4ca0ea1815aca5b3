// What a player does at the page, for its tests. Places on the chart are given in cells.
import test_tabs { BrowserTab, TestColor, becomes_true, css, open_blank_tab, wait }
import ./rules/game { Game }
import ./rules/helpers { first_notch }
import ./rules/level { Level, cuts_to_free }

pub const chart = "#chart"
pub const phones = [(667, 375), (844, 390), (390, 800)]
pub const no_win = "Win this chart to share it."

// Another `browser` has nothing of this one's. A tab that's hidden gets no frames.
pub fn open_game(
  address: Str = "/",
  browser: Str = "tab",
  is_still: Bool = false,
  has_touch: Bool = false,
  is_hidden: Bool = false,
) -> BrowserTab {
  tab = open_blank_tab(browser: browser)
  if has_touch { tab.add_touch_screen() }
  tab.set_frame_rate(4)
  if is_still { tab.set_reduced_motion(true) }
  if is_hidden { tab.hide() }
  tab.visit(address)
  tab
}

// With reduced motion, a tide is over at once.
pub fn open_still(address: Str = "/", browser: Str = "tab") -> BrowserTab {
  open_game(address: address, browser: browser, is_still: true)
}

// A press within half a second of the last could be ignored, as the second half of a double press.
pub fn wait_out_double_press() { wait(600ms) }

// Presses a button that may give way to the chart, or to another button.
pub fn click_and_wait(tab: BrowserTab, target: Str) {
  tab.click(target)
  wait_out_double_press()
}

pub fn pixels(tab: BrowserTab, cells: F64) -> F64 {
  cells * tab.bounding_box(css(chart)).width / 16.0
}

pub fn point(tab: BrowserTab, x: F64, y: F64) {
  tab.point_at(css(chart), pixels(tab, x), pixels(tab, y))
}

// Drags through these corners, and keeps the button down.
pub fn begin_stroke(tab: BrowserTab, corners: [(Int, Int)]) {
  for i, (x, y) in corners {
    point(tab, F64(x), F64(y))
    if i == 0 { tab.pointer_down() }
  }
}

pub fn draw(tab: BrowserTab, corners: [(Int, Int)]) {
  begin_stroke(tab, corners)
  tab.pointer_up()
}

pub fn tap(tab: BrowserTab, x: F64, y: F64) {
  point(tab, x, y)
  tab.pointer_down()
  tab.pointer_up()
}

pub fn start_tide(tab: BrowserTab) { tab.click(css(".controls .primary")) }

pub fn run_tide(tab: BrowserTab) {
  start_tide(tab)
  expect becomes_true(30s, () => not tab.has_text(css(".advice"), "The tide is running"))
}

// Taps each seam that a level's plan cuts, tide by tide.
pub fn follow_plan(tab: BrowserTab, level: Level) {
  var game = Game(level)
  cell = pixels(tab, 1.0)
  while game.outcome() == :playing {
    for seam in cuts_to_free(game.chart, level.plan[game.turn]) {
      game.crack(seam)
      (from, to) = seam.ends()
      tab.point_at(css(chart), F64(from.x + to.x) / 2.0 * cell, F64(from.y + to.y) / 2.0 * cell)
      tab.pointer_down()
      tab.pointer_up()
    }

    _ = game.run_tide()
    run_tide(tab)
  }
}

pub fn text_of(tab: BrowserTab, selector: Str) -> Text { tab.texts(css(selector)).join("|") }

pub fn color(tab: BrowserTab, x: F64, y: F64) -> TestColor {
  wait(500ms)
  tab.color_at(css(chart), pixels(tab, x), pixels(tab, y))
}

pub fn is_snow(color: TestColor) -> Bool { color.r > 200 and color.g > 220 and color.b > 220 }
pub fn is_water(color: TestColor) -> Bool { color.r < 60 and color.b > color.r + 30 }

pub fn choose_level(tab: BrowserTab, number: Int) {
  tab.click("Levels")
  tab.click(css(".levels li:nth-child({number}) .tile"))
}

pub fn stars_in(tab: BrowserTab, selector: Str) -> Int { tab.count(css("{selector} .earned")) }

// Presses a button in the list of levels.
pub fn choose(tab: BrowserTab, target: Str) {
  tab.click("Levels")
  click_and_wait(tab, target)
}

pub fn own_chart(number: Int) -> Text { ".own-charts li:nth-child({number})" }
pub fn choose_chart(tab: BrowserTab, number: Int) { choose(tab, css("{own_chart(number)} .tile")) }

pub fn edit_copy(tab: BrowserTab, level: Int = 1) { choose(tab, "Copy level {level}") }

pub fn play_copy(tab: BrowserTab, level: Int = 1) {
  edit_copy(tab, level: level)
  tab.click("Play")
}

pub fn paint(tab: BrowserTab, brush: Str, cells: [(Int, Int)]) {
  tab.click(brush)
  for i, (x, y) in cells {
    point(tab, F64(x) + 0.5, F64(y) + 0.5)
    if i == 0 { tab.pointer_down() }
  }

  tab.pointer_up()
}

pub fn win(tab: BrowserTab, corners: [(Int, Int)]) {
  draw(tab, corners)
  run_tide(tab)
  expect text_of(tab, ".ending h2") == "Open water!"
}

pub fn play_again(tab: BrowserTab) { click_and_wait(tab, "Play again") }

// Leaves a copy of the first level with par 3 and three stars, and the win's card on show.
pub fn win_copy(tab: BrowserTab) {
  play_copy(tab)
  win(tab, first_notch)
}

// Goes on from that win to a second game, which has 7 of 8.
pub fn win_and_replay_copy(tab: BrowserTab) {
  win_copy(tab)
  play_again(tab)
  draw(tab, [(5, 6), (6, 6)])
}

pub fn edit_replayed_copy(tab: BrowserTab) {
  win_and_replay_copy(tab)
  click_and_wait(tab, "Edit")
}

// The crack that's left, and the par.
pub fn standing(tab: BrowserTab) -> Text { text_of(tab, "#crack-left, #par") }

// Each of the player's charts in the list, with a * for each star.
pub fn listed_charts(tab: BrowserTab) -> List<Text> {
  tab.click("Levels")
  charts = List.filled_by(tab.count(css(".own-charts li")), i => {
    item = own_chart(i + 1)
    text_of(tab, "{item} .name, {item} .badge") + "*".repeat(stars_in(tab, item))
  })

  tab.press("escape")
  wait_out_double_press()
  charts
}

pub fn delete_chart(tab: BrowserTab, number: Int, answer: Str = "Delete") {
  tab.click("Levels")
  tab.click(css("{own_chart(number)} button", text: "Delete"))
  tab.click(css(".confirm button", text: answer))
  tab.press("escape")
  wait_out_double_press()
}

// The link that a button copies, without the site's name.
pub fn copied_link(tab: BrowserTab, place: Str = ".controls") -> Text {
  tab.click(css("{place} button", text: "Copy link"))
  expect tab.is_visible("Link copied.")
  link = tab.copied() else panic("it was copied")
  expect link.size <= 2000 and link.starts_with("http")
  "/#" + (link.cut_text("/#").1 else panic("the chart is in the fragment"))
}

pub fn all_that_is_kept(tab: BrowserTab) -> List<(Text, Text?)> {
  tab.stored_keys(:local).sorted().map(key => (key, tab.stored(:local, key)))
}
