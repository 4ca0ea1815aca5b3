import test_tabs { css }
import ./player { choose_level, draw, open_game, stars_in, start_tide, text_of }
import ./rules/helpers { first_notch }

with test_tabs

test "stars and the open level outlast a reload, even one in the middle of the swim" {
  set_time_limit(2m)
  tab = open_game()
  draw(tab, first_notch)
  start_tide(tab)
  tab.reload()
  choose_level(tab, 4)
  tab.reload()
  expect text_of(tab, ".story h2") == "The Dovetail" and text_of(tab, "#breath") == "2 cells"
  tab.click("Levels")
  expect text_of(tab, "#total-stars") == "3 of 36 stars"
  expect stars_in(tab, ".atlas li:first-child") == 3 and stars_in(tab, ".atlas") == 3
  expect text_of(tab, ".atlas [aria-current=true] .name") == "4. The Dovetail"
}

test "choosing the level that's open keeps its cracks, and choosing another stops its tide" {
  set_time_limit(2m)
  tab = open_game()
  draw(tab, first_notch)
  choose_level(tab, 1)
  expect text_of(tab, "#crack-left") == "5 of 8" and tab.count(css("dialog")) == 0
  start_tide(tab)
  choose_level(tab, 3)
  expect text_of(tab, "#crack-left") == "13 of 13" and tab.is_enabled("Let the tide run east")
}
