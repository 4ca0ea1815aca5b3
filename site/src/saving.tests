// Full storage: the warning, and what becomes of the stars, games and charts that had no room.
import json
import random
import test_tabs { BrowserTab, css }
import ./player {
  choose_chart, choose_level, delete_chart, draw, listed_charts, open_game, open_still, play_copy,
  run_tide, text_of, wait_out_double_press, win,
}
import ./rules/helpers { deep_notch, first_notch, wider_notch }
import ./rules/levels { levels }
import ./rules/link { notch_link }
import ./rules/progress { Progress }
import ./sharing { Copier, RefusingCopier }

with test_tabs

const warning = "The browser won't save, so a reload would lose moves."

fn warns(tab: BrowserTab) -> Bool { tab.count(css(".warning", text: warning)) > 0 }

test "when storage is full the player is told, and a game still outlasts a look at another level" {
  set_time_limit(2m)
  tab = open_game()
  tab.set_storage_full(true)
  draw(tab, [(5, 6), (6, 6)])
  expect tab.is_visible(warning)
  choose_level(tab, 2)
  choose_level(tab, 1)
  expect text_of(tab, "#crack-left") == "7 of 8"

  tab.set_storage_full(false)
  wait_out_double_press()
  draw(tab, [(5, 7), (6, 7)])
  expect tab.count(css(".controls .warning")) == 0
  tab.reload()
  expect text_of(tab, "#crack-left") == "6 of 8"
}

test "when storage is full the player is told, and a chart lasts until it can be saved" {
  set_time_limit(2m)
  tab = open_still()
  tab.set_storage_full(true)
  play_copy(tab)
  expect tab.is_visible(warning)
  draw(tab, [(5, 6), (6, 6)])
  choose_level(tab, 2)
  tab.set_storage_full(false)
  choose_chart(tab, 1)
  draw(tab, [(5, 7), (6, 7)])
  expect tab.count(css(".controls .warning")) == 0
  tab.reload()
  expect text_of(tab, ".eyebrow, #crack-left") == "Your chart|6 of 8"
}

test "stars that storage had no room for are saved by the next move" {
  set_time_limit(2m)
  tab = open_game()
  tab.set_storage_full(true)
  draw(tab, first_notch)
  run_tide(tab)
  expect tab.is_visible(warning)
  tab.set_storage_full(false)
  tab.click("Play again")
  expect tab.count(css(".warning")) == 0
  tab.reload()
  tab.click("Levels")
  expect text_of(tab, "#total-stars") == "3 of 36 stars"
}

// Both have the first level's map as a chart, with par 3 and no stars.
fn two_tabs() -> List<BrowserTab> {
  tabs: List<BrowserTab> = [open_still(address: "/#chart={notch_link()}"), open_still()]
  for tab in tabs { tab.resize(390, 800) }
  tabs
}

type Place = level | chart | other_level | editor

fn go_to(tab: BrowserTab, place: Place) {
  match place {
    :level => choose_level(tab, 1)
    :other_level => choose_level(tab, 2)
    :chart | :editor => choose_chart(tab, 1)
  }

  if place == :editor { tab.click("Edit") }
  wait_out_double_press()
}

fn kept_stars(tab: BrowserTab, place: Place) -> Int {
  if place == :level {
    text = tab.stored(:local, "progress") else return 0
    return json.decode<Progress>(text).stars(levels[0])
  }

  key = tab.stored_keys(:local).first_where(key => key.starts_with("chart/"))
    else panic("it's kept")
  (OwnChart.from_text(tab.stored(:local, key) else "") else panic("it can be read")).stars
}

fn win_stars(tab: BrowserTab, stars: Int) {
  tab.press("r")
  match stars {
    1 => win(tab, deep_notch)
    2 => win(tab, wider_notch)
    else => win(tab, first_notch)
  }
}

const starred: List<Place> = [:level, :chart]

test "as storage fills and empties under two tabs, a tab that has no warning has no unsaved star" {
  set_time_limit(10m)
  var rng = random.new(each(0..4))
  tabs = two_tabs()
  var earned = [[0, 0], [0, 0]], kept = [0, 0]
  for step in 0..15 {
    (who, place) = (rng.below(2), Place.all[rng.below(6) % 4])

    // The last two steps give each tab a move with room to save it.
    (tab, is_full) = if step < 13 { (tabs[who], rng.chance(0.6)) } else { (tabs[step - 13], false) }
    for either in tabs { either.set_storage_full(is_full) }
    go_to(tab, place)
    if starred.find(place) is some(i) and step < 13 and rng.chance(0.7) {
      stars = 1 + rng.below(1 + step / 5)
      win_stars(tab, stars)
      earned[who][i] = max(earned[who][i], stars)
    } else if place == :editor {
      tab.type("Name", "{step}")
    } else {
      tab.press("r")
      draw(tab, [(6, 6), (7, 6)])
    }

    expect is_full or not warns(tab)
    for i, where_won in starred {
      now = kept_stars(tab, where_won)
      expect kept[i] <= now <= max(earned[0][i], earned[1][i])
      kept[i] = now
      for owner in 0..2 { expect warns(tabs[owner]) or now >= earned[owner][i] }
    }
  }

  tabs[0].reload()
  expect listed_charts(tabs[0])[0].ends_with("*".repeat(kept[1]))
  tabs[0].click("Levels")
  expect text_of(tabs[0], "#total-stars") == "{kept[0]} of 36 stars"
}

test "stars that are saved late join those that another tab has earned, though this one missed it" {
  set_time_limit(2m)
  tab = open_still()
  tab.set_storage_full(true)
  win_stars(tab, 2)
  tab.set_storage_full(false)
  (theirs, total) = each((3, 6), (8, 5))
  text = json.fill(`{"shortest":{"First Breath":?,"Turn of the Tide":11}}`, theirs)
  tab.store(:local, "progress", text, is_heard: each(true, false))
  tab.click("Undo")
  expect tab.count(css("[role=alert]")) == 0
  tab.reload()
  tab.click("Levels")
  expect text_of(tab, "#total-stars") == "{total} of 36 stars"
}

test "a move elsewhere saves a game late, unless another tab has moved on it since" {
  set_time_limit(3m)
  (place, is_overtaken) = (each(Place.level, Place.chart), each(false, true))
  [tab, other] = two_tabs() else panic("there are two")
  go_to(tab, place)
  tab.set_storage_full(true)
  draw(tab, [(5, 6), (6, 6)])
  go_to(tab, :other_level)
  expect warns(tab)
  tab.set_storage_full(false)
  if is_overtaken {
    go_to(other, place)
    draw(other, [(5, 7), (8, 7)])
  }

  draw(tab, [(6, 3), (6, 4)])
  expect not warns(tab)
  tab.reload()
  go_to(tab, place)
  expect text_of(tab, "#crack-left") == if is_overtaken { "5 of 8" } else { "7 of 8" }
}

test "on a phone, the warning is in view with a win's card, in the list and in the help" {
  set_time_limit(2m)
  tab = open_still(address: "/#chart={notch_link()}")
  tab.set_storage_full(true)
  win_stars(tab, 3)
  for (width, height) in [(320, 568), (667, 375)] {
    tab.resize(width, height)
    for (key, part) in [("escape", "main"), ("l", "dialog"), ("?", "dialog")] {
      tab.press(key)
      box = tab.bounding_box(css("{part} .warning", text: warning))
      expect 0.0 <= box.y and box.y + box.height <= F64(height)
      tab.press("escape")
    }
  }
}

test "deleting a chart to make room saves the rest at once" {
  set_time_limit(2m)
  tab = open_still(address: "/#chart={notch_link()}")
  go_to(tab, :level)
  tab.set_storage_full(true)
  win_stars(tab, 3)
  tab.set_storage_full(false)
  delete_chart(tab, 1)
  expect not warns(tab) and kept_stars(tab, :level) == 3
}

test "of two tabs' unsaved games on one level, the first to find room is kept" {
  set_time_limit(3m)
  (first, second) = (open_still(), open_still())
  for tab in [first, second] { tab.set_storage_full(true) }
  draw(first, [(5, 6), (6, 6)])
  draw(second, [(5, 7), (8, 7)])
  expect warns(first) and warns(second)
  for tab in [first, second] { tab.set_storage_full(false) }
  go_to(first, :other_level)
  draw(first, [(6, 3), (6, 4)])
  choose_level(second, 3)
  draw(second, [(6, 2), (6, 3)])
  expect not warns(first) and not warns(second)
  second.reload()
  go_to(second, :level)
  expect text_of(second, "#crack-left") == "7 of 8"
}

test "an unsaved chart that another tab deletes stays deleted, and ends the warning" {
  set_time_limit(3m)
  first = open_still()
  play_copy(first)
  second = open_still()
  for tab in [first, second] { tab.set_storage_full(true) }
  win(first, first_notch)
  expect warns(first)
  delete_chart(second, 1)
  for tab in [first, second] { tab.set_storage_full(false) }
  first.click("Play again")
  expect text_of(first, ".warning")
    == "Another tab has changed or deleted this chart, so this game won't be kept."
  first.reload()
  expect listed_charts(first) == []
}

test "the link's dialog warns of what's unsaved, under the link" with Copier = RefusingCopier {} {
  set_time_limit(2m)
  tab = open_still(address: "/#chart={notch_link()}")
  tab.set_storage_full(true)
  draw(tab, [(5, 6), (6, 6)])
  tab.click("Copy link")
  expect tab.count(css("dialog .unsaved")) == 1 and tab.count(css("label + .unsaved")) == 1
  tab.click("Close")
  expect tab.count(css("dialog")) == 0
}
