// The ways out of the editor and back, and which of them keep its Undo.
import test_tabs { css }
import ./player {
  all_that_is_kept, choose, choose_chart, choose_level, delete_chart, draw, edit_copy,
  edit_replayed_copy, no_win, open_still, own_chart, paint, standing, stars_in, text_of,
}

with test_tabs

test "the edited chart's Edit just goes back, and so does its tile while it can't be played" {
  set_time_limit(3m)
  tab = open_still()
  edit_replayed_copy(tab)
  paint(tab, "Ice", [(3, 6)])
  paint(tab, "Land", [(2, 6)])
  choose_chart(tab, 1)
  expect tab.is_enabled("Undo")
  tab.click("Undo")
  expect tab.is_enabled("Play") and text_of(tab, ".advice") == no_win
  choose(tab, "Edit First Breath")
  expect tab.is_enabled("Undo")
  tab.click("Undo")
  expect text_of(tab, ".advice").starts_with("Par 3.") and stars_in(tab, ".advice") == 3
  expect tab.is_disabled("Undo")
  tab.click("Play")
  expect standing(tab) == "7 of 8|Use 3 for three stars, 5 for two"
}

// The buttons are read from the list, so that one that's added later is tried too.
test "whatever is pressed in the list, Undo is whole if the editor stays, and over if it doesn't" {
  set_time_limit(5m)
  can_be_played = each(true, false)
  tab = open_still()
  tab.resize(390, 800)
  edit_copy(tab)
  if not can_be_played { tab.type("Tide 2", "north") }
  edit_copy(tab, level: 2)
  choose(tab, "Edit First Breath")
  tab.click("Levels")
  var buttons: List<Text> = []
  for part in [".atlas > header", ".levels li:first-child", own_chart(1), own_chart(2)] {
    for label in tab.texts(css("{part} button")) { buttons.push(css("{part} button", text: label)) }
  }

  tab.press("escape")
  var stays = 0
  for button in buttons {
    (before, last_opened) = (all_that_is_kept(tab), tab.stored(:local, "progress"))
    tab.type("Breath", if tab.value("Breath") == "1" { "2" } else { "1" })
    tab.type("Budget", if tab.value("Budget") == "5" { "6" } else { "5" })
    choose(tab, button)
    while tab.count(css("dialog")) > 0 { tab.press("escape") }
    if text_of(tab, ".eyebrow") == "Editing" and tab.stored(:local, "progress") == last_opened {
      stays += 1
      while tab.is_enabled("Undo") { tab.click("Undo") }
      expect (button, all_that_is_kept(tab)) == (button, before)
    } else {
      choose(tab, css("{own_chart(1)} button", text: "Edit"))
      expect tab.is_disabled("Undo")
    }
  }

  // Those are Close, its Edit, two Deletes that were called off, and perhaps its tile.
  expect stays == if can_be_played { 4 } else { 5 }
}

test "deleting the chart that's in the editor goes back to the last level, with its game" {
  set_time_limit(2m)
  tab = open_still()
  choose_level(tab, 2)
  draw(tab, [(6, 3), (6, 4)])
  edit_copy(tab)
  paint(tab, "Ice", [(3, 6)])
  delete_chart(tab, 1)
  expect text_of(tab, ".eyebrow, #crack-left") == "Level 2 of 12|16 of 17"
  expect tab.is_enabled("Undo")
}
