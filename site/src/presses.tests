// Double presses, whose second half may land on a chart that wasn't there for the first.
import test_tabs { BrowserTab, css, open_blank_tab, wait }
import ./player { chart, edit_won_copy, pixels, play_won_copy, stars_in, text_of }

with test_tabs

fn open_phone() -> BrowserTab {
  tab = open_blank_tab()
  tab.add_touch_screen()
  tab.set_frame_rate(4)
  tab.set_reduced_motion(true)
  tab.visit("/")
  tab
}

// In pixels from the window's corner.
data Spot { x: F64, y: F64 }

fn middle_of(tab: BrowserTab, target: Str) -> Spot {
  box = tab.bounding_box(target)
  Spot { x: box.x + box.width / 2.0, y: box.y + box.height / 2.0 }
}

// Touches whatever is there.
fn touch(tab: BrowserTab, spot: Spot) {
  page = tab.bounding_box(css("html"))
  tab.finger_down(css("html"), spot.x - page.x, spot.y - page.y)
  tab.finger_up()
}

fn touch_twice(tab: BrowserTab, spot: Spot) {
  touch(tab, spot)
  wait(200ms)
  touch(tab, spot)
  wait(600ms)
}

fn scroll_to(tab: BrowserTab, depth: F64) {
  tab.scroll_by(css("h1"), 0.0, depth + tab.bounding_box(css("html")).y)
  wait(600ms)
}

fn expect_unedited(tab: BrowserTab) {
  expect text_of(tab, ".advice").starts_with("Par 3.") and stars_in(tab, ".advice") == 3
  expect tab.is_disabled("Undo")
}

test "a double tap on Edit, at the foot of a short phone's page, paints nothing" {
  set_time_limit(3m)
  tab = open_phone()
  play_won_copy(tab)
  for (width, height) in [(375, 553), (360, 560), (320, 568)] {
    tab.resize(width, height)
    scroll_to(tab, 1000.0)
    touch_twice(tab, middle_of(tab, "Edit"))
    expect_unedited(tab)

    tab.tap("Land")
    wait(200ms)
    tab.finger_down(css(chart), pixels(tab, 3.5), pixels(tab, 6.5))
    tab.finger_up()
    expect text_of(tab, ".advice") == "Win this chart to share it."
    for label in ["Undo", "Play"] { tab.click(label) }
  }
}

test "nor does a double tap on a refused link's OK" {
  set_time_limit(3m)
  tab = open_phone()
  edit_won_copy(tab)
  for (width, height) in [(390, 664), (768, 1024)] {
    tab.resize(width, height)
    tab.visit("/#chart=xx")
    scroll_to(tab, 100.0)
    touch_twice(tab, middle_of(tab, "OK"))
    expect tab.count("OK") == 0
    expect_unedited(tab)
  }
}
