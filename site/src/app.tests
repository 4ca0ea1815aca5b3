import test_tabs { becomes_true, css }
import ./player { begin_stroke, chart, open_game, point, text_of }

with test_tabs

test "a level can be won with the keyboard alone" {
  tab = open_game()
  tab.focus(css(chart))
  for key in ["up", "up", "right", "right", "right", "right", "right"] { tab.press(key) }
  expect text_of(tab, "#crack-left") == "8 of 8"
  for key in ["shift+down", "shift+down", "shift+up", "shift+right", "shift+up"] { tab.press(key) }
  expect text_of(tab, "#crack-left") == "5 of 8"

  // A second press, while the tide runs, doesn't spend the next one.
  tab.press("t")
  tab.press("t")
  expect becomes_true(10s, () => tab.is_focused("Next level"))
  expect text_of(tab, ".tides .past") == "north"
  tab.press("enter")
  expect text_of(tab, ".story h2") == "Turn of the Tide"
}

test "a key that's pressed in the middle of a drag ends it" {
  tab = open_game()
  begin_stroke(tab, [(5, 6), (7, 6)])
  tab.press("r")
  point(tab, 9.0, 6.0)
  tab.pointer_up()
  expect text_of(tab, "#crack-left") == "8 of 8"
  tab.press("ctrl+z")
  expect text_of(tab, "#crack-left") == "6 of 8"
}

test "the game's keys do nothing while the help is open" {
  tab = open_game()
  tab.press("?")
  expect text_of(tab, "dialog h2") == "How to play"
  tab.press("t")
  tab.press("escape")
  expect tab.count(css("dialog")) == 0 and tab.is_enabled("Let the tide run north")
  tab.press("h")
  expect text_of(tab, ".hint") == ""
  tab.press("l")
  expect text_of(tab, "dialog h2") == "Levels"
}

test "the help explains a player's own charts" {
  tab = open_game()
  tab.click("How to play")
  expect text_of(tab, ".help h3, .help section b")
    == "Your charts|Draw one.|Win it.|Tune it.|Send it.|Keys"
}

test "the sound stays off once it's been turned off" {
  tab = open_game()
  expect tab.attribute("Sound", "aria-pressed") == "true"
  tab.click("Sound")
  tab.reload()
  expect tab.attribute("Sound", "aria-pressed") == "false"
}

test "clicking about at random breaks nothing" {
  set_time_limit(2m)
  open_game().run_random_steps(60)
}

test "the sound button says what it will do" {
  tab = open_game()
  tab.hover("Sound")
  expect becomes_true(2s, () => tab.is_visible("Turn the sound off"))
}
