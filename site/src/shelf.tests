// The player's own charts, as they're played, listed and kept.
import test_tabs { BrowserTab, css }
import ./player {
  choose, choose_chart, delete_chart, draw, listed_charts, no_win, open_game, open_still,
  play_again, play_copy, standing, stars_in, start_tide, text_of, win, win_and_replay_copy,
}
import ./rules/helpers { first_notch, wide_notch }

with test_tabs

test "a copy has no par or Hint until it's won, and its stars aren't the level's" {
  set_time_limit(3m)
  tab = open_still()
  play_copy(tab)
  expect standing(tab) == "8 of 8|{no_win}"
  expect text_of(tab, "#ice, .story h2") == "First Breath|43 here, 0 carried off"
  tab.press("h")
  expect tab.is_disabled("Hint") and text_of(tab, ".hint") == ""

  win(tab, wide_notch)
  expect text_of(tab, "#ice") == "41 here, 2 carried off" and stars_in(tab, ".ending") == 3
  expect text_of(tab, "#par") == "Use 4 for three stars, 6 for two"
  play_again(tab)
  expect text_of(tab, ".hint") == ""
  tab.click("Hint")
  expect text_of(tab, ".hint") == "Cut along the dashed line."
  win(tab, first_notch)
  expect text_of(tab, "#par") == "Use 3 for three stars, 5 for two"

  // Like a level, it opens fresh once it has been won.
  tab.reload()
  expect standing(tab) == "8 of 8|Use 3 for three stars, 5 for two"
  expect text_of(tab, ".eyebrow") == "Your chart" and listed_charts(tab) == ["First Breath***"]
  tab.click("Levels")
  expect stars_in(tab, ".levels") == 0 and text_of(tab, "#total-stars") == "0 of 36 stars"
}

test "par waits for the pod to arrive, but a reload before then doesn't lose it" {
  set_time_limit(2m)
  tab = open_game()
  play_copy(tab)
  draw(tab, first_notch)
  start_tide(tab)
  expect standing(tab) == "5 of 8|{no_win}"
  tab.reload()
  expect standing(tab) == "8 of 8|Use 3 for three stars, 5 for two"
}

test "charts and a level that have one name keep their own games, and are deleted one at a time" {
  set_time_limit(3m)
  tab = open_still()
  for seams in 1..=2 {
    play_copy(tab)
    draw(tab, [(5, 6), (5 + seams, 6)])
  }

  choose(tab, css(".levels li:first-child .tile"))
  draw(tab, [(5, 6), (8, 6)])
  tab.reload()
  expect text_of(tab, ".eyebrow, #crack-left") == "Level 1 of 12|5 of 8"
  for (number, left) in [(2, "6 of 8"), (1, "7 of 8")] {
    choose_chart(tab, number)
    expect text_of(tab, "#crack-left") == left
  }

  delete_chart(tab, 1, answer: "Cancel")
  expect listed_charts(tab) == ["First Breath|In progress", "First Breath|In progress"]
  delete_chart(tab, 1)
  expect text_of(tab, ".eyebrow, #crack-left") == "Level 1 of 12|5 of 8"
  tab.reload()
  choose_chart(tab, 1)
  expect text_of(tab, "#crack-left") == "6 of 8" and listed_charts(tab).size == 1
  tab.click("Undo")
  expect text_of(tab, "#crack-left") == "8 of 8" and listed_charts(tab) == ["First Breath"]
}

test "a copy of a chart has neither its win nor its game" {
  set_time_limit(2m)
  tab = open_still()
  win_and_replay_copy(tab)
  choose(tab, "Copy First Breath")
  tab.click("Play")
  expect standing(tab) == "8 of 8|{no_win}"
  expect listed_charts(tab) == ["First Breath|In progress***", "First Breath"]
}

test "of two tabs on one chart, the last to move has its game kept, and a win counts for both" {
  set_time_limit(3m)
  first = open_still()
  play_copy(first)
  second = open_still()
  draw(second, [(5, 7), (9, 7)])
  win(first, first_notch)
  expect standing(second) == "4 of 8|Use 3 for three stars, 5 for two"
  draw(second, [(5, 6), (6, 6)])
  first.reload()
  expect standing(first) == "3 of 8|Use 3 for three stars, 5 for two"
  expect listed_charts(first) == ["First Breath|In progress***"]
}

test "a tab that's still playing a deleted chart doesn't bring it back" {
  set_time_limit(2m)
  tab = open_still()
  play_copy(tab)
  key = chart_keys(tab)[0]
  tab.store(:local, key, none, is_heard: each(true, false))
  win(tab, first_notch)
  expect tab.is_visible(
    "Another tab has changed or deleted this chart, so this game won't be kept."
  )
  expect chart_keys(tab) == [] and listed_charts(tab) == []
  tab.reload()
  expect text_of(tab, ".eyebrow") == "Level 1 of 12"
}

fn chart_keys(tab: BrowserTab) -> List<Text> {
  tab.stored_keys(:local).filter(key => key.starts_with(chart_prefix)).sorted()
}

test "a chart that can't be read is dropped alone, and a game that can't be costs no stars" {
  set_time_limit(3m)
  tab = open_still()
  win_and_replay_copy(tab)
  for level in [2, 3] { play_copy(tab, level: level) }
  keys = chart_keys(tab)
  text = tab.stored(:local, keys[0]) else panic("it was kept")
  tab.store(:local, keys[0], text.replace("moves", "mauves"))
  tab.store(:local, keys[2], "nonsense")
  tab.reload()
  expect text_of(tab, ".eyebrow") == "Level 1 of 12"
  expect listed_charts(tab) == ["First Breath***", "Turn of the Tide"]
}
