import json
import test_tabs { becomes_true }
import ./rules/helpers { first_notch, wider_notch }
import ./rules/progress { Progress }
import ./player {
  choose_level, draw, follow_plan, open_game, open_still, run_tide, stars_in, start_tide, text_of,
}

with test_tabs

test "a win at par gets three stars, once the pod has been seen to arrive" {
  tab = open_game()
  expect text_of(tab, "#par") == "Use 3 for three stars, 5 for two"
  draw(tab, first_notch)
  start_tide(tab)
  expect not tab.is_visible("Open water!")
  expect becomes_true(10s, () => tab.is_visible("Open water!"))
  expect stars_in(tab, ".ending") == 3
  expect tab.is_disabled("The pod is free") and text_of(tab, "[aria-current=step]") == ""
  expect text_of(tab, ".ending p")
    == "You used 3 of your 8 lengths of crack. We know of no better way."

  tab.click("Next level")
  expect text_of(tab, ".eyebrow") == "Level 2 of 12" and text_of(tab, "#crack-left") == "17 of 17"
  expect tab.is_disabled("Undo") and text_of(tab, ".tides li") == "north|south|north"
}

test "a longer cut gets fewer stars, and is told what's possible" {
  tab = open_game()
  draw(tab, wider_notch)
  run_tide(tab)
  expect stars_in(tab, ".ending") == 2
  expect text_of(tab, ".ending p")
    == "You used 5 of your 8 lengths of crack. It can be done with 3."
  tab.click("Play again")
  expect text_of(tab, ".ending") == "" and text_of(tab, "#crack-left") == "8 of 8"
}

test "when the tides run out, the player can go back one or try again" {
  tab = open_game()
  for _ in 0..2 { run_tide(tab) }
  expect tab.is_visible("The freeze has set in") and tab.is_disabled("No more tides")
  draw(tab, [(4, 8), (5, 8)])
  expect text_of(tab, "#crack-left") == "8 of 8"
  tab.click("Back one tide")
  expect tab.is_visible("Let the tide run east")
  run_tide(tab)
  tab.click("Try again")
  expect tab.is_visible("Let the tide run north")
}

test "a level of two tides is played through by hand" {
  tab = open_game()
  choose_level(tab, 2)
  draw(tab, [(6, 3), (6, 5), (7, 5), (7, 3)])
  run_tide(tab)
  draw(tab, [(7, 8), (7, 7), (8, 7), (8, 8)])
  draw(tab, [(11, 8), (11, 7), (12, 7), (12, 8)])
  expect text_of(tab, "#crack-left") == "6 of 17"
  run_tide(tab)
  expect stars_in(tab, ".ending") == 3 and text_of(tab, "#ice") == "45 here, 4 carried off"
}

test "winning the last of the levels frees every pod" {
  set_time_limit(3m)
  tab = open_still()
  one_star_each = Map.of(levels[..11], level => (level.name, Int(level.budget)))
  tab.store(:local, "progress", json.encode(Progress { shortest: one_star_each }))
  choose_level(tab, 12)
  follow_plan(tab, levels[11])
  expect text_of(tab, ".ending h2") == "Every pod is free"
  tab.click("See all levels")
  expect text_of(tab, "#total-stars") == "14 of 36 stars"
}

expect verdict(levels[0].target(), 2) == "That beats the best way that we knew!"
