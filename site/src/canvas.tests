// The buttons and keys that the game's canvas and the editor's both take.
import test_tabs { BrowserTab, css }
import ./player { chart, edit_copy, open_still, point, tap, text_of }

with test_tabs

test "the right button neither cracks the ice nor paints" {
  set_time_limit(2m)
  tab = open_still()
  point(tab, 5.5, 6.0)
  tab.right_click(css(chart))
  expect text_of(tab, "#crack-left") == "8 of 8" and tab.is_disabled("Undo")
  edit_copy(tab)
  tab.click("Land")
  point(tab, 5.5, 6.0)
  tab.right_click(css(chart))
  expect tab.is_disabled("Undo")
}

// The pointer is off the chart, so the cursor starts at the pod.
fn focus_chart(tab: BrowserTab) {
  tab.hover("Undo")
  tab.focus(css(chart))
}

fn press_times(tab: BrowserTab, key: Str, times: Int) {
  for _ in 0..times { tab.press(key) }
}

// This only finds the notch if the cursor has stopped at the chart's top left corner.
fn key_notch_from_corner(tab: BrowserTab) {
  focus_chart(tab)
  for (key, times) in [("left", 5), ("up", 9), ("right", 7), ("down", 4)] {
    press_times(tab, key, times)
  }

  for key in ["shift+down", "shift+right", "shift+up"] { tab.press(key) }
}

test "the keyboard's cursor stops at the chart's edge, in play and in the editor" {
  set_time_limit(2m)
  tab = open_still()
  key_notch_from_corner(tab)
  expect text_of(tab, "#crack-left, .advice") == "5 of 8|This tide will open the way to the sea."
  edit_copy(tab)
  tab.click("Old crack")
  key_notch_from_corner(tab)
  expect text_of(tab, ".advice") == "The tides win this with no crack."
}

test "an arrow with Ctrl does nothing, and a tap mends what the keyboard has cut" {
  set_time_limit(2m)
  tab = open_still()
  focus_chart(tab)
  press_times(tab, "right", 3)
  tab.press("ctrl+shift+right")
  expect text_of(tab, "#crack-left") == "8 of 8"
  tab.press("shift+right")
  expect text_of(tab, "#crack-left") == "7 of 8"
  tap(tab, 5.5, 6.0)
  expect text_of(tab, "#crack-left") == "8 of 8"
}

test "neither Space nor an arrow with Ctrl draws an old crack" {
  set_time_limit(2m)
  tab = open_still()
  edit_copy(tab)
  tab.click("Old crack")
  focus_chart(tab)
  press_times(tab, "right", 3)
  for key in ["space", "ctrl+shift+right"] { tab.press(key) }
  expect tab.is_disabled("Undo")
  tab.press("shift+right")
  expect tab.is_enabled("Undo")
}
