import test_tabs { BrowserTab, css }
import ./player {
  choose_chart, click_and_wait, delete_chart, draw, edit_copy, edit_replayed_copy, listed_charts,
  no_win, open_still, play_again, play_copy, run_tide, standing, text_of, win,
}
import ./rules/helpers { first_notch, wider_notch }

with test_tabs

const half_played = "7 of 8|Use 3 for three stars, 5 for two"

fn expect_nothing_lost(tab: BrowserTab, name: Str) {
  tab.click("Play")
  expect standing(tab) == half_played and listed_charts(tab) == ["{name}|In progress***"]
  tab.click("Edit")
}

test "a new name keeps par, stars and game, and a new breath drops them until it's undone" {
  set_time_limit(4m)
  tab = open_still()
  edit_replayed_copy(tab)
  tab.type("Name", "Narrows")
  expect_nothing_lost(tab, "Narrows")
  tab.type("Breath", "2")
  tab.click("Undo")
  expect tab.value("Breath") == "3"
  expect_nothing_lost(tab, "Narrows")

  tab.type("Breath", "2")
  tab.click("Play")
  expect standing(tab) == "8 of 8|{no_win}" and listed_charts(tab) == ["Narrows"]
  expect tab.is_disabled("Hint") and tab.is_disabled("Copy link")
  draw(tab, first_notch)
  for _ in 0..2 { run_tide(tab) }
  expect tab.is_visible("The freeze has set in")
  click_and_wait(tab, "Try again")
  win(tab, wider_notch)
  expect text_of(tab, "#par") == "Use 5 for three stars, 6 for two"
}

test "what's typed is kept at once, and each field's typing is one step of Undo" {
  set_time_limit(3m)
  tab = open_still()
  edit_replayed_copy(tab)
  tab.type("Name", "🐋".repeat(30))
  tab.type("Budget", "99")
  other = open_still()
  expect text_of(other, ".story h2, #crack-left") == "{"🐋".repeat(30)}|98 of 99"
  tab.click("Undo")
  expect tab.value("Budget") == "8" and tab.value("Name") == "🐋".repeat(30)
  tab.click("Undo")
  expect tab.is_disabled("Undo")
  expect_nothing_lost(tab, "First Breath")
}

test "a name or a budget that's out of bounds is refused, and costs nothing" {
  set_time_limit(3m)
  tab = open_still()
  edit_replayed_copy(tab)
  for (field, text, limits) in [
    ("Name", "", "Use 1 to 30 characters."),
    ("Name", "x".repeat(31), "Use 1 to 30 characters."),
    ("Budget", "0", "Use 1 to 99."),
    ("Budget", "100", "Use 1 to 99."),
    ("Budget", "2.5", "Use 1 to 99."),
    ("Budget", "8", ""),
  ] {
    tab.type(field, text)
    expect text_of(tab, ".settings .warning") == limits and tab.is_disabled("Undo")
    tab.focus("Breath")
    expect tab.value("Name") == "First Breath" and tab.value("Budget") == "8"
  }

  expect_nothing_lost(tab, "First Breath")
}

test "a budget may be typed with spaces and a leading zero" {
  set_time_limit(2m)
  tab = open_still()
  edit_copy(tab)
  tab.type("Budget", " 07 ")
  tab.focus("Breath")
  expect tab.value("Budget") == "7"
  tab.click("Play")
  expect text_of(tab, "#crack-left") == "7 of 7"
}

test "there are one to six tides, and they have to change each turn" {
  set_time_limit(2m)
  tab = open_still()
  edit_copy(tab)
  tab.type("Tide 2", "north")
  expect text_of(tab, ".advice") == "The tide must change each turn." and tab.is_disabled("Play")
  tab.click("Undo")
  tab.click("Remove the last tide")
  expect tab.is_disabled("Remove the last tide")
  for _ in 0..5 { tab.click("Add a tide") }
  expect tab.is_disabled("Add a tide")
  tab.type("Tide 5", "west")
  tab.click("Play")
  expect text_of(tab, ".tides li") == "north|east|north|east|west|east"
}

test "a tab that's still playing a chart as it was can't give the edited one a win or a game" {
  set_time_limit(4m)
  first = open_still()
  play_copy(first)
  draw(first, first_notch)
  second = open_still()
  second.click("Edit")

  // The notch would still win with a larger budget, which carries over the game as it is now.
  (field, value, figures, listed) = each(
    ("Breath", "2", "8 of 8|2 cells", "First Breath"),
    ("Budget", "9", "6 of 9|3 cells", "First Breath|In progress"),
  )
  second.type(field, value)
  run_tide(first)
  expect text_of(first, ".controls .warning").starts_with("Another tab has changed or deleted")
  expect text_of(first, ".ending p") == "You used 3 of your 8 lengths of crack."
  play_again(first)
  draw(first, [(5, 6), (6, 6)])
  for tab in [open_still(), first] {
    choose_chart(tab, 1)
    expect text_of(tab, "#crack-left, #breath") == figures
    expect tab.is_disabled("Undo") == (field == "Breath")
    expect text_of(tab, "#par") == no_win
    expect tab.is_disabled(css(".for-chart[aria-label='Copy link']"))
    expect listed_charts(tab) == [listed]
  }
}

test "an editor follows another tab's edits, and its Undo doesn't erase them" {
  set_time_limit(3m)
  first = open_still()
  edit_copy(first)
  second = open_still()
  second.click("Edit")
  first.type("Breath", "2")
  second.type("Tide 2", "west")
  expect first.value("Tide 2") == "west" and first.is_disabled("Undo")
  first.type("Breath", "1")
  first.click("Undo")
  expect first.is_disabled("Undo") and second.value("Breath") == "2"
  expect second.value("Tide 2") == "west"

  delete_chart(second, 1)
  expect text_of(first, ".eyebrow") == "Level 1 of 12"
}

test "undoing a new name keeps a win that another tab has made since" {
  set_time_limit(3m)
  first = open_still()
  edit_copy(first)
  first.type("Name", "Narrows")
  win(open_still(), first_notch)
  first.click("Undo")
  expect listed_charts(first) == ["First Breath***"]
}
