// Games and stars that are kept through reloads, visits to other levels and other tabs.
import json
import test_tabs { BrowserTab, css, wait }
import ./rules/grid { seam_between }
import ./rules/helpers { at, first_notch }
import ./player {
  begin_stroke, chart, choose_level, color, draw, open_game, open_still, run_tide, stars_in,
  start_tide, tap, text_of,
}

with test_tabs

test "a crack outlasts a look at another level, and a reload" {
  set_time_limit(2m)
  tab = open_game()
  choose_level(tab, 2)
  draw(tab, [(6, 3), (6, 4)])
  choose_level(tab, 3)
  choose_level(tab, 2)
  expect text_of(tab, "#crack-left") == "16 of 17"
  tab.reload()
  expect text_of(tab, "#crack-left") == "16 of 17"
}

const half_game = "9 of 17|47 here, 2 carried off|Let the tide run south"
const fresh_game = "17 of 17|49 here, 0 carried off|Let the tide run north"
const second_level_key = "game/Turn of the Tide"

fn figures(tab: BrowserTab) -> Text { text_of(tab, "#crack-left, #ice, .controls .primary") }

fn levels_in_progress(tab: BrowserTab) -> List<Text> {
  tab.click("Levels")
  names = tab.texts(css(".atlas li:has(.badge) .name"))
  expect tab.texts(css(".atlas .badge")).all(text => text == "In progress")
  tab.press("escape")
  names
}

fn play_half_game() -> BrowserTab {
  tab = open_game()
  choose_level(tab, 2)
  draw(tab, [(6, 3), (6, 5), (7, 5), (7, 3)])
  run_tide(tab)
  draw(tab, [(7, 8), (7, 7), (8, 7), (8, 8)])
  expect figures(tab) == half_game
  tab
}

test "a reload keeps the ice, the pod, the spent cracks and each step of Undo" {
  set_time_limit(2m)
  tab = play_half_game()
  tab.reload()
  expect figures(tab) == half_game
  expect [6.25, 6.5, 6.75].any(x => color(tab, x, 4.5).r > 230)
  expect [1.5, 2.0, 2.5].all(x => color(tab, x, 4.5).r < 60)
  tap(tab, 6.0, 3.5)
  expect figures(tab) == half_game
  for earlier in [
    "12 of 17|47 here, 2 carried off|Let the tide run south",
    "12 of 17|49 here, 0 carried off|Let the tide run north",
    fresh_game,
  ] {
    tab.click("Undo")
    expect figures(tab) == earlier
  }

  expect tab.is_disabled("Undo")
}

test "Undo stays on its own level, and takes back starting over after a reload" {
  set_time_limit(2m)
  tab = play_half_game()
  choose_level(tab, 3)
  expect text_of(tab, "#crack-left") == "13 of 13" and tab.is_disabled("Undo")
  expect levels_in_progress(tab) == ["2. Turn of the Tide"]
  choose_level(tab, 2)
  expect figures(tab) == half_game
  tab.click("Start over")
  tab.reload()
  expect figures(tab) == fresh_game and levels_in_progress(tab) == []
  tab.click("Undo")
  expect figures(tab) == half_game
}

test "a level that's reloaded during its winning tide has its stars, and opens fresh" {
  set_time_limit(2m)
  tab = play_half_game()
  draw(tab, [(11, 8), (11, 7), (12, 7), (12, 8)])
  start_tide(tab)
  wait(500ms)
  expect text_of(tab, ".advice") == "The tide is running south…"
  tab.reload()
  expect figures(tab) == fresh_game and tab.is_disabled("Undo") and levels_in_progress(tab) == []
  tab.click("Levels")
  expect stars_in(tab, ".atlas li:nth-child(2)") == 3
}

test "a lost level comes back lost, and can go back one tide" {
  set_time_limit(2m)
  tab = play_half_game()
  for _ in 0..2 { run_tide(tab) }
  tab.reload()
  expect tab.is_visible("The freeze has set in")
  expect not tab.bounding_box(css(".ending")).overlaps(tab.bounding_box(css(chart)))
  tab.click("Back one tide")
  expect figures(tab) == "9 of 17|46 here, 3 carried off|Let the tide run north"
  expect text_of(tab, ".tides .past") == "north|south"
}

test "a level is in progress while it has a crack or a tide run, and isn't over" {
  set_time_limit(3m)
  tab = open_still()
  tap(tab, 9.5, 6.0)
  expect levels_in_progress(tab) == ["1. First Breath"]
  tap(tab, 9.5, 6.0)
  expect levels_in_progress(tab) == []
  start_tide(tab)
  expect levels_in_progress(tab) == ["1. First Breath"]
  start_tide(tab)
  choose_level(tab, 2)
  expect levels_in_progress(tab) == []
  choose_level(tab, 1)
  expect tab.is_visible("The freeze has set in")
}

test "a drag that's under way isn't kept, and a tide that's being shown is" {
  set_time_limit(2m)
  tab = play_half_game()
  begin_stroke(tab, [(3, 6), (5, 6)])
  expect text_of(tab, "#crack-left") == "7 of 17"
  tab.reload()
  tab.pointer_up()
  expect figures(tab) == half_game
  start_tide(tab)
  tab.reload()
  expect figures(tab) == "9 of 17|46 here, 3 carried off|Let the tide run north"
  expect tab.is_enabled("Let the tide run north")
}

test "two tabs keep two levels' games, and spoiling one costs nothing else" {
  set_time_limit(4m)
  winner = open_game()
  draw(winner, first_notch)
  start_tide(winner)
  winner.close()
  second = open_game()
  first = play_half_game()
  choose_level(second, 3)
  draw(second, [(6, 2), (6, 3)])
  for played in [first, second] { played.close() }

  tab = open_game()
  seams = List.filled_by(18, i => seam_between(at(3 + i % 9, 4 + i / 9), at(3 + i % 9, 5 + i / 9)))
  for (text, shown) in [
    (tab.stored(:local, second_level_key) else panic("it was kept"), half_game),
    ("nonsense", fresh_game),
    (json.fill(`{"moves":[{"crack":?}]}`, seams), fresh_game),
    (
      json.fill(`{"moves":[{"crack":?}]}`, seams[..17]),
      "0 of 17|49 here, 0 carried off|Let the tide run north",
    ),
  ] {
    choose_level(tab, 2)
    tab.store(:local, second_level_key, text)
    tab.reload()
    expect figures(tab) == shown
    choose_level(tab, 3)
    expect text_of(tab, "#crack-left") == "12 of 13"
    expect levels_in_progress(tab).has("2. Turn of the Tide") == (shown != fresh_game)
  }

  tab.click("Levels")
  expect stars_in(tab, ".atlas li:first-child") == 3
}

test "of two tabs on one level, the one that moved last has its whole game kept" {
  set_time_limit(2m)
  (first, second) = (open_game(), open_game())
  draw(first, [(5, 6), (6, 6)])
  draw(second, [(5, 7), (9, 7)])
  draw(first, [(5, 8), (7, 8)])

  // Neither a tap on the water nor leaving the level is a move.
  tap(second, 14.0, 5.5)
  expect text_of(second, "#crack-left") == "4 of 8"
  choose_level(second, 2)
  choose_level(second, 1)
  expect text_of(second, "#crack-left") == "5 of 8"
  second.click("Undo")
  expect text_of(second, "#crack-left") == "7 of 8"
}

test "stars that were saved before games were kept still count" {
  set_time_limit(2m)
  tab = open_game()
  tab.store(:local, "progress", `{"shortest":{"First Breath":3},"last_played":"Turn of the Tide"}`)
  tab.reload()
  expect figures(tab) == fresh_game
  tab.click("Levels")
  expect text_of(tab, "#total-stars") == "3 of 36 stars"
}

test "saved progress that can't be read starts the game afresh" {
  tab = open_game()
  tab.store(:local, "progress", "not json")
  tab.reload()
  expect text_of(tab, ".story h2") == "First Breath"
}

test "two tabs that are both being played keep each other's stars" {
  set_time_limit(2m)
  (first, second) = (open_game(), open_game())
  choose_level(second, 3)
  start_tide(second)
  draw(first, first_notch)
  start_tide(first)
  wait(2s)
  draw(second, [(6, 2), (6, 6), (7, 6), (7, 2)])
  start_tide(second)
  first.click("Levels")
  expect text_of(first, "#total-stars") == "6 of 36 stars"
  expect text_of(first, ".story h2") == "First Breath"
}
