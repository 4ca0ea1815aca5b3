// Where the parts of the page are, in windows of many sizes.
import test_tabs { BoundingBox, BrowserTab, css }
import ./player { chart, choose_level, open_game }

with test_tabs

fn overlap(a: BoundingBox, b: BoundingBox) -> Bool {
  max(a.x, b.x) < min(a.x + a.width, b.x + b.width)
    and max(a.y, b.y) < min(a.y + a.height, b.y + b.height)
}

fn covers_chart(tab: BrowserTab, selector: Str) -> Bool {
  board = tab.bounding_box(css(chart))
  boxes = tab.bounding_boxes(css(selector))
  expect not boxes.is_empty()
  boxes.any(box => overlap(box, board))
}

test "on a sideways phone, the hint's label leaves the last level's ice in view" {
  tab = open_game()
  choose_level(tab, 12)
  tab.click("Hint")
  tab.resize(667, 375)
  expect not covers_chart(tab, ".hint")
}
