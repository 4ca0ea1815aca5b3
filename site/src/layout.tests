// Where the parts of the page are, in windows of many sizes.
import test_tabs { BrowserTab, css }
import ./player {
  chart, choose_level, draw, edit_copy, open_game, open_still, paint, phones, play_again, run_tide,
  text_of, win,
}
import ./rules/helpers { first_notch }

with test_tabs

fn covers_chart(tab: BrowserTab, selector: Str) -> Bool {
  board = tab.bounding_box(css(chart))
  boxes = tab.bounding_boxes(css(selector))
  expect not boxes.is_empty()
  boxes.any(box => box.overlaps(board))
}

test "on a sideways phone, the hint's label leaves the last level's ice in view" {
  set_time_limit(2m)
  tab = open_game()
  choose_level(tab, 12)
  tab.click("Hint")
  tab.resize(667, 375)
  expect not covers_chart(tab, ".hint")
}

const all_but_chart = "h1, h2, p, dt, dd, button, section"
const widths = [320, 390, 568, 667, 844, 900, 1400]
const heights = [280, 375, 520, 800, 900]

test "in any window, no part of the page covers the chart, even with the longest hint" {
  set_time_limit(3m)
  tab = open_game()
  run_tide(tab)
  expect text_of(tab, ".hint") == "The way we know won't work from here. Undo to see it."
  for width in widths {
    for height in heights {
      tab.resize(width, height)
      expect not covers_chart(tab, all_but_chart)
    }
  }
}

// Whether all of these parts are inside a window of this size, when the page isn't scrolled.
fn fits(tab: BrowserTab, selector: Str, width: Int, height: Int) -> Bool {
  top = tab.bounding_box(css(".page")).y
  boxes = tab.bounding_boxes(css(selector))
  not boxes.is_empty() and boxes.all(box => {
    0.0 <= box.x
      and box.x + box.width <= F64(width)
      and top <= box.y
      and box.y + box.height <= top + F64(height)
  })
}

fn expect_playable_on_phones(tab: BrowserTab) {
  for (width, height) in phones {
    tab.resize(width, height)
    expect tab.bounding_box(css(chart)).width >= 340.0 and not covers_chart(tab, all_but_chart)
    parts = [chart, ".hint", ".tides li", "#crack-left", "#breath", ".advice", ".controls button"]
    expect parts.filter(part => not fits(tab, part, width, height)) == []
  }
}

test "on a phone either way up, every level shows the chart and its panel without scrolling" {
  set_time_limit(5m)
  tab = open_game()
  for number in 1..=12 {
    choose_level(tab, number)
    if number > 1 { tab.press("h") }
    expect_playable_on_phones(tab)
  }
}

test "so does the longest advice, on a touch screen" {
  set_time_limit(2m)
  tab = open_game(has_touch: true)
  choose_level(tab, 12)
  tab.press("h")
  for _ in 0..3 { run_tide(tab) }
  draw(tab, [(15, 5), (14, 5), (14, 6), (15, 6)])
  draw(tab, [(5, 9), (6, 9), (6, 10), (5, 10), (5, 9)])
  expect text_of(tab, ".advice")
    .starts_with("1 slab will drift east, but 1 loose slab is blocked. It's")
  expect_playable_on_phones(tab)
}

test "in any window, neither ending covers the chart, and its buttons need no scrolling" {
  set_time_limit(3m)
  tab = open_still()
  if each(true, false) { draw(tab, first_notch) } else { run_tide(tab) }
  run_tide(tab)
  for width in widths {
    for height in heights {
      tab.resize(width, height)
      expect not covers_chart(tab, all_but_chart)

      // A window that's both this narrow and this short has no room for the two.
      if width < 568 and height < 375 { continue }
      expect (width, height, fits(tab, "{chart}, .ending button", width, height))
        == (width, height, true)
    }
  }
}

fn expect_editable_on_phones(tab: BrowserTab) {
  for (width, height) in phones {
    tab.resize(width, height)
    expect tab.bounding_box(css(chart)).width >= 340.0 and not covers_chart(tab, all_but_chart)
    parts = [chart, ".brushes button", ".advice", ".controls button"]
    expect parts.filter(part => not fits(tab, part, width, height)) == []
    expect not tab.overflows_horizontally(css("html, .brushes button"))
  }
}

test "the widest name, six tides and a budget of 99 fit a phone, in the editor and in play" {
  set_time_limit(4m)
  tab = open_game(has_touch: true)
  edit_copy(tab)
  tab.type("Name", "W".repeat(30))
  tab.type("Budget", "99")
  for _ in 0..4 { tab.click("Add a tide") }
  for turn in [2, 4, 6] { tab.type("Tide {turn}", "south") }
  paint(tab, "Ice", [(2, 6)])
  expect_editable_on_phones(tab)
  tab.click("Undo")
  tab.click("Play")
  win(tab, first_notch)
  play_again(tab)
  tab.click("Hint")
  expect_playable_on_phones(tab)
  tab.click("Edit")
  expect_editable_on_phones(tab)
  tab.type("Budget", "2")
  expect_editable_on_phones(tab)
}

test "in any window, nothing covers the editor's chart, and nothing is off to the side" {
  set_time_limit(3m)
  tab = open_still()
  edit_copy(tab)
  for width in widths {
    for height in heights {
      tab.resize(width, height)
      expect not covers_chart(tab, "{all_but_chart}, input, select")
      expect (width, height, tab.overflows_horizontally(css("html"))) == (width, height, false)
    }
  }
}
