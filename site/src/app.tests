import test_tabs { becomes_true, css }
import ./player { begin_stroke, chart, draw, open_game, point, text_of }
import ./rules/helpers { first_notch }

with test_tabs

test "a level can be won with the keyboard alone" {
  tab = open_game()
  tab.focus(css(chart))
  for key in ["up", "up", "right", "right", "right", "right", "right"] { tab.press(key) }
  expect text_of(tab, "#crack-left") == "8 of 8"
  for key in ["shift+down", "shift+down", "shift+up", "shift+right", "shift+up"] { tab.press(key) }
  expect text_of(tab, "#crack-left") == "5 of 8"

  // A second press, while the tide runs, doesn't spend the next one.
  tab.press("t")
  tab.press("t")
  expect becomes_true(10s, () => tab.is_focused("Next level"))
  expect text_of(tab, ".tides .past") == "north"
  tab.press("enter")
  expect text_of(tab, ".story h2") == "Turn of the Tide"
}

test "a key that's pressed in the middle of a drag ends it" {
  tab = open_game()
  begin_stroke(tab, [(5, 6), (7, 6)])
  tab.press("r")
  point(tab, 9.0, 6.0)
  tab.pointer_up()
  expect text_of(tab, "#crack-left") == "8 of 8"
  tab.press("ctrl+z")
  expect text_of(tab, "#crack-left") == "6 of 8"
}

test "the game's keys do nothing while the help is open" {
  tab = open_game()
  tab.press("?")
  expect text_of(tab, "dialog h2") == "How to play"
  tab.press("t")
  tab.press("escape")
  expect tab.count(css("dialog")) == 0 and tab.is_enabled("Let the tide run north")
  tab.press("h")
  expect text_of(tab, ".hint") == ""
  tab.press("l")
  expect text_of(tab, "dialog h2") == "Levels"
}

test "the help explains a player's own charts" {
  tab = open_game()
  tab.click("How to play")
  expect text_of(tab, ".help h3, .help section b")
    == "Your charts|Draw one.|Win it.|Tune it.|Send it.|Keys"
}

test "on a phone, the chart, the crack that's left and the main button all fit the first screen" {
  tab = open_game()
  tab.resize(360, 740)
  expect not tab.overflows_horizontally(css("html"))
  for part in [chart, "#crack-left", ".controls .primary"] {
    box = tab.bounding_box(css(part))
    expect box.y + box.height <= 740.0
  }

  draw(tab, first_notch)
  expect text_of(tab, "#crack-left") == "5 of 8"
}

test "on a small phone that's held sideways, the whole chart fits the screen" {
  tab = open_game()
  tab.resize(640, 360)
  expect tab.bounding_box(css(chart)).height < 360.0
  draw(tab, first_notch)
  expect text_of(tab, "#crack-left") == "5 of 8"
}

// A swipe on the chart draws, so a finger needs some other part of the page to scroll by.
test "in any window, the whole chart can be seen at once, with room to spare for a finger" {
  set_time_limit(3m)
  tab = open_game()
  for width in [320, 568, 640, 667, 900, 1400] {
    for height in [280, 360, 500, 900] {
      tab.resize(width, height)
      box = tab.bounding_box(css(chart))
      (spare_width, spare_height) = (F64(width) - box.width, F64(height) - box.height)
      expect spare_width >= 0.0 and spare_height >= 0.0 and max(spare_width, spare_height) >= 44.0
      expect box.width >= 200.0 and (box.width / box.height).is_near(4.0 / 3.0, 0.01)
      expect not tab.overflows_horizontally(css("html"))
    }
  }
}

test "the sound stays off once it's been turned off" {
  tab = open_game()
  expect tab.attribute("Sound", "aria-pressed") == "true"
  tab.click("Sound")
  tab.reload()
  expect tab.attribute("Sound", "aria-pressed") == "false"
}

test "clicking about at random breaks nothing" {
  set_time_limit(2m)
  open_game().run_random_steps(60)
}

test "the sound button says what it will do" {
  tab = open_game()
  tab.hover("Sound")
  expect becomes_true(2s, () => tab.is_visible("Turn the sound off"))
}
