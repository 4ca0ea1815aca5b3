// Changing the budget of a chart that has been played.
import test_tabs { BrowserTab }
import ./player {
  all_that_is_kept, choose_level, click_and_wait, copied_link, draw, edit_replayed_copy,
  follow_plan, listed_charts, no_win, open_still, play_again, play_copy, run_tide, standing,
  stars_in, tap, text_of, win, win_and_replay_copy, win_copy,
}
import ./rules/helpers { deep_notch, first_notch, wide_notch, wider_notch }
import ./rules/levels { levels }
import ./rules/link { notch_link }

with test_tabs

fn play_with_budget(tab: BrowserTab, budget: Int) {
  click_and_wait(tab, "Edit")
  tab.type("Budget", "{budget}")
  click_and_wait(tab, "Play")
}

test "a lower or a higher budget keeps the par, the Hint and the stars" {
  set_time_limit(3m)
  tab = open_still()
  win_copy(tab)
  play_with_budget(tab, 5)
  expect standing(tab) == "5 of 5|Use 3 for three stars, 4 for two"
  expect listed_charts(tab) == ["First Breath***"]
  tab.click("Hint")
  for end in 1..first_notch.size {
    expect text_of(tab, ".hint") == "Cut along the dashed line."
    draw(tab, first_notch[end - 1..=end])
  }

  expect text_of(tab, ".hint") == "Now let the tide run."
  run_tide(tab)
  expect text_of(tab, ".ending p").starts_with("You used 3 of your 5 lengths of crack.")
  play_with_budget(tab, 40)
  expect standing(tab) == "40 of 40|Use 3 for three stars, 21 for two"
}

test "a new budget keeps the game, with its cracks, tides and Undo" {
  set_time_limit(3m)
  tab = open_still()
  win_and_replay_copy(tab)
  run_tide(tab)
  draw(tab, [(6, 6), (7, 6)])
  expect text_of(tab, "#crack-left") == "6 of 8"
  play_with_budget(tab, 6)
  tab.reload()
  for figures in ["east|4 of 6", "east|5 of 6", "north|5 of 6"] {
    expect text_of(tab, ".tides [aria-current], #crack-left") == figures
    tab.click("Undo")
  }

  expect text_of(tab, ".tides [aria-current], #crack-left") == "north|6 of 6"
}

test "a new budget keeps the game of a chart that has never been won" {
  set_time_limit(2m)
  tab = open_still()
  play_copy(tab)
  draw(tab, [(5, 6), (7, 6)])
  play_with_budget(tab, 30)
  expect standing(tab) == "28 of 30|{no_win}"
  expect tab.is_disabled("Hint") and tab.is_disabled("Copy link")
}

test "a link has the new budget at once, and opens a chart of its own" {
  set_time_limit(4m)
  mine = open_still()
  win_copy(mine)
  link_a = copied_link(mine)
  play_with_budget(mine, 5)
  link_b = copied_link(mine)
  mine.close()

  friend = open_still(address: link_b, browser: "friend")
  expect standing(friend) == "5 of 5|Use 3 for three stars, 4 for two"
  expect listed_charts(friend) == ["First Breath"]
  expect text_of(friend, ".advice")
    == "Drag along the lines to cut ice loose, then let the tide run."
  win(friend, wide_notch)
  expect stars_in(friend, ".ending") == 2
  friend.visit(link_a)
  expect standing(friend) == "8 of 8|Use 3 for three stars, 5 for two"
  expect listed_charts(friend) == ["First Breath**", "First Breath"]
  expect text_of(friend, ".advice").starts_with("No ice is cut loose.")
}

test "the line for two stars follows the budget, but stars that were earned don't" {
  set_time_limit(3m)
  tab = open_still(address: "/#chart={notch_link()}")
  win(tab, wider_notch)
  expect stars_in(tab, ".ending") == 2
  play_with_budget(tab, 6)
  expect text_of(tab, "#par") == "Use 3 for three stars, 4 for two"
  expect listed_charts(tab) == ["First Breath**"]
  win(tab, wider_notch)
  expect stars_in(tab, ".ending") == 1 and listed_charts(tab) == ["First Breath**"]
}

test "a budget of par or one more has no line for two stars, and no win earns two" {
  set_time_limit(3m)
  tab = open_still()
  win_copy(tab)
  for (budget, line) in [
    (3, "Use 3 for three stars"),
    (5, "Use 3 for three stars, 4 for two"),
    (4, "Use 3 for three stars"),
  ] {
    play_with_budget(tab, budget)
    expect text_of(tab, "#par") == line
  }

  win(tab, wide_notch)
  expect stars_in(tab, ".ending") == 1 and listed_charts(tab) == ["First Breath***"]
}

test "an old win that Undo brings back gains no star from a higher budget, until it's won again" {
  set_time_limit(3m)
  tab = open_still(address: "/#chart={notch_link()}")
  win(tab, deep_notch)
  play_again(tab)
  play_with_budget(tab, 40)
  tab.click("Undo")
  expect stars_in(tab, ".ending") == 1 and listed_charts(tab) == ["First Breath*"]
  tab.click("Undo")
  run_tide(tab)
  expect stars_in(tab, ".ending") == 2 and listed_charts(tab) == ["First Breath**"]
}

test "an old win that Undo brings back goes by a lower budget's line, and costs no star" {
  set_time_limit(3m)
  tab = open_still()
  win_copy(tab)
  play_again(tab)
  win(tab, wider_notch)
  expect stars_in(tab, ".ending") == 2
  play_again(tab)
  play_with_budget(tab, 6)
  tab.click("Undo")
  expect stars_in(tab, ".ending") == 1 and listed_charts(tab) == ["First Breath***"]
  expect text_of(tab, ".ending p")
    == "You used 5 of your 6 lengths of crack. It can be done with 3."
}

test "a new budget is one step of Undo, which puts everything back" {
  set_time_limit(3m)
  tab = open_still()
  edit_replayed_copy(tab)
  tab.type("Budget", "6")
  tab.type("Breath", "2")
  expect text_of(tab, ".advice") == no_win
  tab.click("Undo")
  expect tab.value("Budget") == "6" and stars_in(tab, ".advice") == 3
  expect text_of(tab, ".advice")
    == "Par 3. Editing the map, breath or tides drops the par, stars and game. "
      + "A new budget keeps what it can pay for."
  tab.click("Undo")
  expect tab.is_disabled("Undo")
  click_and_wait(tab, "Play")
  expect standing(tab) == "7 of 8|Use 3 for three stars, 5 for two"
  expect listed_charts(tab) == ["First Breath|In progress***"]
}

test "a copy of the last level goes from 58 to 50 with no new win, and the level stays at 58" {
  set_time_limit(5m)
  mine = open_still()
  play_copy(mine, level: 12)
  follow_plan(mine, levels[11])
  play_with_budget(mine, 50)
  link = copied_link(mine)
  choose_level(mine, 12)
  expect text_of(mine, "#crack-left") == "58 of 58"
  mine.close()

  friend = open_still(address: link, browser: "friend")
  expect standing(friend) == "50 of 50|Use 44 for three stars, 47 for two"
}

test "below the best win there's no par, Hint or link, until the budget is raised again" {
  set_time_limit(3m)
  tab = open_still()
  win_copy(tab)
  click_and_wait(tab, "Edit")
  tab.type("Budget", "2")
  expect text_of(tab, ".advice")
    == "The best win needs a budget of 3. Raise it, or win this chart to share it."
  tab.reload()
  expect standing(tab) == "2 of 2|{no_win}" and listed_charts(tab) == ["First Breath***"]
  expect tab.is_disabled("Hint") and tab.is_disabled("Copy link")
  play_with_budget(tab, 3)
  friend = open_still(address: copied_link(tab), browser: "friend")
  expect standing(friend) == "3 of 3|Use 3 for three stars"
}

test "a game with more crack than the budget opens fresh, and is back if the budget is raised" {
  set_time_limit(3m)
  tab = open_still()
  win_copy(tab)
  play_again(tab)
  draw(tab, [(4, 6), (10, 6)])
  play_with_budget(tab, 5)
  expect standing(tab) == "5 of 5|Use 3 for three stars, 4 for two" and tab.is_disabled("Undo")
  expect listed_charts(tab) == ["First Breath***"]
  play_with_budget(tab, 6)
  expect text_of(tab, "#crack-left") == "0 of 6"
}

test "a game within the budget carries over, though it and the try before it once used more" {
  set_time_limit(3m)
  tab = open_still()
  play_copy(tab)
  win(tab, deep_notch)
  play_again(tab)
  draw(tab, [(4, 6), (8, 6)])
  run_tide(tab)
  tap(tab, 5.5, 6.0)
  play_with_budget(tab, 3)
  expect listed_charts(tab) == ["First Breath|In progress***"]
  for figures in ["east|0 of 3", "north|0 of 3"] {
    expect text_of(tab, ".tides [aria-current], #crack-left") == figures
    tab.click("Undo")
  }

  expect text_of(tab, "#crack-left") == "3 of 3" and tab.is_disabled("Undo")
}

test "a budget changes nothing else that's kept, and Undo puts it back, key by key or not" {
  set_time_limit(4m)
  tab = open_still()

  // The first of these has to be left alone.
  for _ in 0..2 { win_copy(tab) }
  play_again(tab)
  draw(tab, [(4, 6), (10, 6)])
  click_and_wait(tab, "Edit")
  kept = all_that_is_kept(tab)
  (key, _) = kept.last_where(((key, _)) => key.starts_with("chart/")) else panic("it's kept")
  for budget in ["2", "5", "12", "99"] {
    tab.type("Budget", budget[..1])
    for digit in budget[1..].chars { tab.press("{digit}") }
    expect all_that_is_kept(tab) == kept.map(((other, text)) => {
      (other, if other == key { text?.replace(`"budget":8`, `"budget":` + budget) } else { text })
    })

    tab.click("Undo")
    expect all_that_is_kept(tab) == kept and tab.is_disabled("Undo")
  }
}
