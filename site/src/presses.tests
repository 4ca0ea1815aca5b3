// Double presses, whose second half may land on a chart that wasn't there for the first.
import test_tabs { BrowserTab, css, wait }
import ./player {
  all_that_is_kept, chart, choose_level, click_and_wait, draw, edit_copy, edit_replayed_copy,
  no_win, open_game, open_still, phones, pixels, run_tide, stars_in, text_of, wait_out_double_press,
  win_and_replay_copy,
}
import ./rules/helpers { first_notch }

with test_tabs

// In pixels from the window's corner.
data Spot { x: F64, y: F64 }

fn middle_of(tab: BrowserTab, target: Str) -> Spot {
  box = tab.bounding_box(target)
  Spot { x: box.x + box.width / 2.0, y: box.y + box.height / 2.0 }
}

// Taps whatever is there.
fn tap_at(tab: BrowserTab, spot: Spot) {
  page = tab.bounding_box(css("html"))
  tab.finger_down(css("html"), spot.x - page.x, spot.y - page.y)
  tab.finger_up()
}

// Presses a control twice, with a mouse, or with a finger that lands `slip` pixels up and to the
// right the second time.
fn press_twice(tab: BrowserTab, target: Str, is_touch: Bool, slip: F64 = 0.0) {
  if not is_touch { return tab.double_click(target) }
  spot = middle_of(tab, target)
  tab.tap(target)
  wait(200ms)
  tap_at(tab, Spot { x: spot.x + slip, y: spot.y - slip })
}

const foot = 1000.0  // Further down than the page goes.

fn scroll_to(tab: BrowserTab, depth: F64) {
  tab.scroll_by(css("h1"), 0.0, depth + tab.bounding_box(css("html")).y)
  wait_out_double_press()
}

fn expect_unedited(tab: BrowserTab) {
  expect text_of(tab, ".advice").starts_with("Par 3.") and stars_in(tab, ".advice") == 3
  expect tab.is_disabled("Undo")
}

test "a double tap on Edit, at the foot of a short phone's page, paints nothing" {
  set_time_limit(3m)
  tab = open_game(is_still: true, has_touch: true)
  win_and_replay_copy(tab)
  for (width, height) in [(375, 553), (360, 560), (320, 568)] {
    tab.resize(width, height)
    scroll_to(tab, foot)
    press_twice(tab, "Edit", is_touch: true)
    wait_out_double_press()
    expect_unedited(tab)

    tab.tap("Land")
    wait(200ms)
    tab.finger_down(css(chart), pixels(tab, 3.5), pixels(tab, 6.5))
    tab.finger_up()
    expect text_of(tab, ".advice") == no_win
    for label in ["Undo", "Play"] { tab.click(label) }
  }
}

test "a double tap or a double click on a refused link's OK paints nothing" {
  set_time_limit(3m)
  is_touch = each(true, false)
  tab = open_game(is_still: true, has_touch: true)
  edit_replayed_copy(tab)
  for (width, height) in [(390, 664), (768, 1024)] {
    tab.resize(width, height)
    tab.visit("/#chart=xx")
    scroll_to(tab, 100.0)
    press_twice(tab, "OK", is_touch)
    expect tab.count("OK") == 0
    expect_unedited(tab)
  }
}

type Screen = game | card | editor

// Each screen is scrolled to its foot, and has a message on show as well.
fn show(tab: BrowserTab, screen: Screen, kept: [(Text, Text?)]) {
  for (key, text) in kept { tab.store(:local, key, text) }
  tab.reload()
  match screen {
    :game => {}
    :card => tab.press("t")
    :editor => tab.click("Edit")
  }

  tab.visit("/#chart=xx")
  scroll_to(tab, foot)
}

// The middle of the message, and of each button that's in view and isn't meant to count twice.
fn spots_to_press(tab: BrowserTab, height: Int) -> List<(Text, Spot)> {
  targets = css(".toasts [data-kind], button:not(.tide-fields *, .brushes * + *, :disabled)")
  var spots: List<(Text, Spot)> = []
  labels = tab.texts(targets)
  for i, box in tab.bounding_boxes(targets) {
    (label, spot) = (labels[i], Spot { x: box.x + box.width / 2.0, y: box.y + box.height / 2.0 })
    counts_twice = label == "Undo" or label.starts_with("Let the tide run")
    if 4.0 < spot.y < F64(height - 4) and not counts_twice { spots.push((label, spot)) }
  }

  spots
}

// The buttons are read from the page, so that one that's added later is tried too.
test "the second half of a double press changes nothing that's kept, whatever the first was on" {
  set_time_limit(10m)
  (width, height) = each((375, 553), (520, 480))
  tab = open_game(is_still: true, has_touch: true)
  win_and_replay_copy(tab)
  draw(tab, first_notch)
  kept = all_that_is_kept(tab)
  tab.resize(width, height)
  var let_through: List<Text> = []
  for screen in Screen.all {
    show(tab, screen, kept)
    spots = spots_to_press(tab, height)
    expect spots.size >= 4
    for (label, spot) in spots {
      show(tab, screen, kept)
      tap_at(tab, spot)
      after_one = all_that_is_kept(tab)
      wait(200ms)
      tap_at(tab, Spot { x: spot.x + 2.0, y: spot.y - 2.0 })
      if all_that_is_kept(tab) != after_one { let_through.push("{screen.name}: {label}") }
    }
  }

  expect let_through == []
}

test "a quick tap counts if it's on a chart that was there already, even just beside the last" {
  set_time_limit(2m)
  tab = open_game(is_still: true, has_touch: true)
  tab.resize(390, 664)
  edit_copy(tab)
  (board, brush) = (tab.bounding_box(css(chart)), tab.bounding_box("Shoal"))
  x = middle_of(tab, "Shoal").x + 10.0
  edge = board.y + board.height
  expect brush.y - edge < 16.0
  for y in [brush.y + 2.0, edge - 2.0, edge - 2.0 - pixels(tab, 0.95)] {
    tap_at(tab, Spot { x, y })
    wait(200ms)
  }

  for _ in 0..2 {
    expect tab.is_enabled("Undo")
    tab.click("Undo")
  }

  expect tab.is_disabled("Undo")
}

test "a double click on a level opens it with its ice whole" {
  set_time_limit(2m)
  tab = open_game()
  tab.click("Levels")
  tab.double_click(css(".levels li:nth-child(6) .tile"))
  expect text_of(tab, ".story h2") == "The Newborn" and text_of(tab, "#crack-left") == "21 of 21"
}

test "a double click on Copy, Play or Edit does nothing on the screen that it opens" {
  set_time_limit(3m)
  tab = open_still()
  for (width, height) in [(1280, 800), (667, 375), (390, 800)] {
    tab.resize(width, height)
    tab.click("Levels")
    tab.double_click("Copy level 2")
    expect tab.is_disabled("Undo") and text_of(tab, ".eyebrow") == "Editing"
    tab.double_click("Play")
    expect tab.is_disabled("Undo") and text_of(tab, ".eyebrow") == "Your chart"
    tab.double_click("Edit")
    expect tab.is_disabled("Undo") and text_of(tab, ".eyebrow") == "Editing"
  }
}

test "a double click on the card doesn't press the control that takes its place" {
  set_time_limit(3m)
  tab = open_still()
  for (width, height) in phones {
    tab.resize(width, height)
    draw(tab, first_notch)
    run_tide(tab)
    tab.double_click("Play again")
    expect text_of(tab, "#crack-left") == "8 of 8" and text_of(tab, ".tides .past") == ""
    wait_out_double_press()
  }
}

test "no control that covers the chart lets a second click through to the ice" {
  set_time_limit(3m)
  is_touch = each(false, true)
  tab = open_still()
  tab.click("Levels")
  press_twice(tab, css(".levels li:nth-child(6) .tile"), is_touch, slip: 6.0)
  expect text_of(tab, "#crack-left") == "21 of 21"

  // In a window of this shape, the chart grows back into the card's place.
  tab.resize(520, 480)
  for label in ["Back one tide", "Try again"] {
    while tab.count(css(".ending")) == 0 { tab.press("t") }
    press_twice(tab, label, is_touch, slip: 6.0)
    expect text_of(tab, "#crack-left") == "21 of 21"
  }

  choose_level(tab, 1)
  for (label, untouched) in [("Play again", "8 of 8"), ("Next level", "17 of 17")] {
    draw(tab, first_notch)
    tab.press("t")
    press_twice(tab, label, is_touch, slip: 6.0)
    expect text_of(tab, "#crack-left") == untouched
  }
}

test "a double click on the help's Close, which can be over the ice on a tablet, cracks nothing" {
  set_time_limit(2m)
  tab = open_game()
  choose_level(tab, 10)
  tab.resize(768, 1280)
  tab.click("How to play")
  tab.double_click("Close")
  expect text_of(tab, "#crack-left") == "34 of 34"
}

test "a tap where a control has just been does crack the ice, after a moment" {
  set_time_limit(2m)
  tab = open_game()
  tab.click("Levels")
  sixth_level = css(".levels li:nth-child(6) .tile")
  spot = middle_of(tab, sixth_level)
  click_and_wait(tab, sixth_level)
  tap_at(tab, spot)
  expect text_of(tab, "#crack-left") == "20 of 21"
}
