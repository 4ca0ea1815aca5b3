// Which ways out of the editor and back keep its Undo.
import test_tabs { css }
import ./player {
  choose, choose_chart, edit_won_copy, open_still, paint, standing, stars_in, text_of,
}

with test_tabs

test "the edited chart's Edit just goes back, and so does its tile while it can't be played" {
  set_time_limit(3m)
  tab = open_still()
  edit_won_copy(tab)
  paint(tab, "Ice", [(3, 6)])
  paint(tab, "Land", [(2, 6)])
  choose_chart(tab, 1)
  expect tab.is_enabled("Undo")
  tab.click("Undo")
  expect tab.is_enabled("Play") and text_of(tab, ".advice") == "Win this chart to share it."
  choose(tab, "Edit First Breath")
  expect tab.is_enabled("Undo")
  tab.click("Undo")
  expect text_of(tab, ".advice").starts_with("Par 3.") and stars_in(tab, ".advice") == 3
  expect tab.is_disabled("Undo")
  tab.click("Play")
  expect standing(tab) == "7 of 8|Use 3 for three stars, 5 for two"
}
