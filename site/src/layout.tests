// Where the parts of the page are, in windows of many sizes.
import test_tabs { BoundingBox, BrowserTab, css }
import ./player { chart, choose_level, open_game, run_tide, text_of }

with test_tabs

fn covers_chart(tab: BrowserTab, selector: Str) -> Bool {
  board = tab.bounding_box(css(chart))
  boxes = tab.bounding_boxes(css(selector))
  expect not boxes.is_empty()
  boxes.any(box => box.overlaps(board))
}

test "on a sideways phone, the hint's label leaves the last level's ice in view" {
  tab = open_game()
  choose_level(tab, 12)
  tab.click("Hint")
  tab.resize(667, 375)
  expect not covers_chart(tab, ".hint")
}

const all_but_chart = "h1, h2, p, dt, dd, button, section"
const widths = [320, 390, 568, 667, 844, 900, 1400]
const heights = [280, 375, 520, 800, 900]

test "in any window, no part of the page covers the chart, even with the longest hint" {
  set_time_limit(3m)
  tab = open_game()
  run_tide(tab)
  expect text_of(tab, ".hint") == "The way we know won't work from here. Undo to see it."
  for width in widths {
    for height in heights {
      tab.resize(width, height)
      expect not covers_chart(tab, all_but_chart)
    }
  }
}
