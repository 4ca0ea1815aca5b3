// Where the parts of the page are, in windows of many sizes.
import test_tabs { BrowserTab, css }
import ./player {
  chart, choose_level, draw, edit_copy, listed_charts, open_game, open_still, paint, phones,
  play_again, run_tide, text_of, wait_out_double_press, win,
}
import ./rules/helpers { first_notch }

with test_tabs

fn covers_chart(tab: BrowserTab, selector: Str) -> Bool {
  board = tab.bounding_box(css(chart))
  boxes = tab.bounding_boxes(css(selector))
  expect not boxes.is_empty()
  boxes.any(box => box.overlaps(board))
}

test "on a sideways phone, the hint's label leaves the last level's ice in view" {
  set_time_limit(2m)
  tab = open_game()
  choose_level(tab, 12)
  tab.click("Hint")
  tab.resize(667, 375)
  expect not covers_chart(tab, ".hint")
}

const all_but_chart = "h1, h2, p, dt, dd, button, section"
const widths = [320, 390, 568, 667, 844, 900, 1400]
const heights = [280, 375, 520, 800, 900]

test "in any window, no part of the page covers the chart, even with the longest hint" {
  set_time_limit(3m)
  tab = open_game()
  run_tide(tab)
  expect text_of(tab, ".hint") == "The way we know won't work from here. Undo to see it."
  for width in widths {
    for height in heights {
      tab.resize(width, height)
      expect not covers_chart(tab, all_but_chart)
    }
  }
}

// Whether all of these parts are inside a window of this size, when the page isn't scrolled.
fn fits(tab: BrowserTab, selector: Str, width: Int, height: Int) -> Bool {
  top = tab.bounding_box(css(".page")).y
  boxes = tab.bounding_boxes(css(selector))
  not boxes.is_empty() and boxes.all(box => {
    0.0 <= box.x
      and box.x + box.width <= F64(width)
      and top <= box.y
      and box.y + box.height <= top + F64(height)
  })
}

fn expect_playable_on_phones(tab: BrowserTab) {
  for (width, height) in phones {
    tab.resize(width, height)
    expect tab.bounding_box(css(chart)).width >= 340.0 and not covers_chart(tab, all_but_chart)
    parts = [chart, ".hint", ".tides li", "#crack-left", "#breath", ".advice", ".controls button"]
    expect parts.filter(part => not fits(tab, part, width, height)) == []
  }
}

test "on a phone either way up, every level shows the chart and its panel without scrolling" {
  set_time_limit(5m)
  tab = open_game()
  for number in 1..=12 {
    choose_level(tab, number)
    if number > 1 { tab.press("h") }
    expect_playable_on_phones(tab)
  }
}

test "on a touch phone either way up, the longest advice fits with the chart without scrolling" {
  set_time_limit(2m)
  tab = open_game(has_touch: true)
  choose_level(tab, 12)
  tab.press("h")
  for _ in 0..3 { run_tide(tab) }
  draw(tab, [(15, 5), (14, 5), (14, 6), (15, 6)])
  draw(tab, [(5, 9), (6, 9), (6, 10), (5, 10), (5, 9)])
  expect text_of(tab, ".advice")
    .starts_with("1 slab will drift east, but 1 loose slab is blocked. It's")
  expect_playable_on_phones(tab)
}

test "in any window, neither ending covers the chart, and its buttons need no scrolling" {
  set_time_limit(3m)
  tab = open_still()
  if each(true, false) { draw(tab, first_notch) } else { run_tide(tab) }
  run_tide(tab)
  for width in widths {
    for height in heights {
      tab.resize(width, height)
      expect not covers_chart(tab, all_but_chart)

      // A window that's both this narrow and this short has no room for the two.
      if width < 568 and height < 375 { continue }
      expect (width, height, fits(tab, "{chart}, .ending button", width, height))
        == (width, height, true)
    }
  }
}

fn expect_editable_on_phones(tab: BrowserTab) {
  for (width, height) in phones {
    tab.resize(width, height)
    expect tab.bounding_box(css(chart)).width >= 340.0 and not covers_chart(tab, all_but_chart)
    parts = [chart, ".brushes button", ".advice", ".controls button"]
    expect parts.filter(part => not fits(tab, part, width, height)) == []
    expect not tab.overflows_horizontally(css("html, .brushes button"))
  }
}

test "the widest name, six tides and a budget of 99 fit a phone, in the editor and in play" {
  set_time_limit(4m)
  tab = open_game(has_touch: true)
  edit_copy(tab)
  tab.type("Name", "W".repeat(30))
  tab.type("Budget", "99")
  for _ in 0..4 { tab.click("Add a tide") }
  for turn in [2, 4, 6] { tab.type("Tide {turn}", "south") }
  paint(tab, "Ice", [(2, 6)])
  expect_editable_on_phones(tab)
  tab.click("Undo")
  tab.click("Play")
  win(tab, first_notch)
  play_again(tab)
  tab.click("Hint")
  expect_playable_on_phones(tab)
  tab.click("Edit")
  expect_editable_on_phones(tab)
  tab.type("Budget", "2")
  expect_editable_on_phones(tab)
}

test "in any window, nothing covers the editor's chart, and nothing is off to the side" {
  set_time_limit(3m)
  tab = open_still()
  edit_copy(tab)
  for width in widths {
    for height in heights {
      tab.resize(width, height)
      expect not covers_chart(tab, "{all_but_chart}, input, select")
      expect (width, height, tab.overflows_horizontally(css("html"))) == (width, height, false)
    }
  }
}

test "on a phone, the chart, the crack that's left and the main button all fit the first screen" {
  tab = open_game()
  tab.resize(360, 740)
  expect not tab.overflows_horizontally(css("html"))
  for part in [chart, "#crack-left", ".controls .primary"] {
    box = tab.bounding_box(css(part))
    expect box.y + box.height <= 740.0
  }

  draw(tab, first_notch)
  expect text_of(tab, "#crack-left") == "5 of 8"
}

test "on a small phone that's held sideways, the whole chart fits the screen" {
  tab = open_game()
  tab.resize(640, 360)
  expect tab.bounding_box(css(chart)).height < 360.0
  draw(tab, first_notch)
  expect text_of(tab, "#crack-left") == "5 of 8"
}

// A swipe on the chart draws, so a finger needs some other part of the page to scroll by.
test "in any window, the whole chart can be seen at once, with room to spare for a finger" {
  set_time_limit(3m)
  tab = open_game()
  for width in [320, 568, 640, 667, 900, 1400] {
    for height in [280, 360, 500, 900] {
      tab.resize(width, height)
      box = tab.bounding_box(css(chart))
      (spare_width, spare_height) = (F64(width) - box.width, F64(height) - box.height)
      expect spare_width >= 0.0 and spare_height >= 0.0 and max(spare_width, spare_height) >= 44.0
      expect box.width >= 200.0 and (box.width / box.height).is_near(4.0 / 3.0, 0.01)
      expect not tab.overflows_horizontally(css("html"))
    }
  }
}

test "no Copy covers a picture, a name or a mark, and a picture's corner opens its level" {
  set_time_limit(3m)
  tab = open_still()
  edit_copy(tab)
  for (width, height) in [(1280, 800), (390, 800), (320, 568)] {
    tab.resize(width, height)
    choose_level(tab, 1)
    wait_out_double_press()
    if width == 1280 { draw(tab, first_notch) }
    tab.click("Levels")
    copies = tab.bounding_boxes(css(".atlas button", text: "Copy"))
    parts = tab.bounding_boxes(css(".tile canvas, .tile .name, .tile .stars, .tile .badge"))
    expect copies.size == 13 and parts.size == 13 * 3 + 1
    expect parts.filter(part => copies.any(button => button.overlaps(part))) == []

    tab.point_at(css(".levels li:nth-child(2) canvas"), 15.0, 15.0)
    tab.pointer_down()
    tab.pointer_up()
    wait_out_double_press()
    expect text_of(tab, ".eyebrow") == "Level 2 of 12" and listed_charts(tab).size == 1
  }
}
