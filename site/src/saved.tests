// Games that are kept through reloads, visits to other levels and other tabs.
import test_tabs
import ./player { choose_level, draw, open_game, text_of }

with test_tabs

test "a crack outlasts a look at another level, and a reload" {
  set_time_limit(2m)
  tab = open_game()
  choose_level(tab, 2)
  draw(tab, [(6, 3), (6, 4)])
  choose_level(tab, 3)
  choose_level(tab, 2)
  expect text_of(tab, "#crack-left") == "16 of 17"
  tab.reload()
  expect text_of(tab, "#crack-left") == "16 of 17"
}
