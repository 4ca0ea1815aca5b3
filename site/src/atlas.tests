import test_tabs { css, wait }
import ./player {
  choose_level, draw, edit_copy, listed_charts, open_game, open_still, stars_in, start_tide,
  text_of, wait_out_double_press,
}
import ./rules/helpers { first_notch }

with test_tabs

test "stars and the open level outlast a reload, even one in the middle of the swim" {
  set_time_limit(2m)
  tab = open_game()
  draw(tab, first_notch)
  start_tide(tab)
  tab.reload()
  choose_level(tab, 4)
  tab.reload()
  expect text_of(tab, ".story h2") == "The Dovetail" and text_of(tab, "#breath") == "2 cells"
  tab.click("Levels")
  expect text_of(tab, "#total-stars") == "3 of 36 stars"
  expect stars_in(tab, ".atlas li:first-child") == 3 and stars_in(tab, ".atlas") == 3
  expect text_of(tab, ".atlas [aria-current=true] .name") == "4. The Dovetail"
}

test "choosing the level that's open keeps its cracks, and choosing another stops its tide" {
  set_time_limit(2m)
  tab = open_game()
  draw(tab, first_notch)
  choose_level(tab, 1)
  expect text_of(tab, "#crack-left") == "5 of 8" and tab.count(css("dialog")) == 0
  start_tide(tab)
  choose_level(tab, 3)
  expect text_of(tab, "#crack-left") == "13 of 13" and tab.is_enabled("Let the tide run east")
}

test "saved progress that can't be read starts the game afresh" {
  tab = open_game()
  tab.store(:local, "progress", "not json")
  tab.reload()
  expect text_of(tab, ".story h2") == "First Breath"
}

test "two tabs that are both being played keep each other's stars" {
  set_time_limit(2m)
  (first, second) = (open_game(), open_game())
  choose_level(second, 3)
  start_tide(second)
  draw(first, first_notch)
  start_tide(first)
  wait(2s)
  draw(second, [(6, 2), (6, 6), (7, 6), (7, 2)])
  start_tide(second)
  first.click("Levels")
  expect text_of(first, "#total-stars") == "6 of 36 stars"
  expect text_of(first, ".story h2") == "First Breath"
}

test "no Copy covers a picture, a name or a mark, and a picture's corner opens its level" {
  set_time_limit(3m)
  tab = open_still()
  edit_copy(tab)
  for (width, height) in [(1280, 800), (390, 800), (320, 568)] {
    tab.resize(width, height)
    choose_level(tab, 1)
    wait_out_double_press()
    if width == 1280 { draw(tab, first_notch) }
    tab.click("Levels")
    copies = tab.bounding_boxes(css(".atlas button", text: "Copy"))
    parts = tab.bounding_boxes(css(".tile canvas, .tile .name, .tile .stars, .tile .badge"))
    expect copies.size == 13 and parts.size == 13 * 3 + 1
    expect parts.filter(part => copies.any(button => button.overlaps(part))) == []

    tab.point_at(css(".levels li:nth-child(2) canvas"), 15.0, 15.0)
    tab.pointer_down()
    tab.pointer_up()
    wait_out_double_press()
    expect text_of(tab, ".eyebrow") == "Level 2 of 12" and listed_charts(tab).size == 1
  }
}
