// Whole sessions at the page, which put the state in play.stet to work.
import random
import test_tabs { BoundingBox, BrowserTab, css, wait }
import ./rules/game { Game }
import ./rules/grid { Seam }
import ./rules/helpers { first_notch }
import ./rules/level { cuts_to_free }
import ./rules/levels { levels }
import ./player { chart, choose_level, click_and_wait, draw, open_game, open_still, tap, text_of }

with test_tabs

fn tap_seam(tab: BrowserTab, seam: Seam) {
  (from, to) = seam.ends()
  tap(tab, F64(from.x + to.x) / 2.0, F64(from.y + to.y) / 2.0)
}

fn expect_shown(tab: BrowserTab, games: [Game]) {
  game = games[games.size - 1]
  expect text_of(tab, "#crack-left")
    == "{game.level.budget - game.drawn.size} of {game.level.budget}"
  expect text_of(tab, "#ice") == "{game.chart.ice.size} here, {game.carried_off.size} carried off"
  expect tab.count(css(".tides .past")) == game.turn
  expect (tab.count(css(".ending")) == 0) == (game.outcome() == :playing)
  expect tab.is_disabled("Undo") == (games.size == 1)
}

// The model is a plain list of every game so far, from which Undo drops the last.
fn move_at_random(tab: BrowserTab, edit games: List<Game>, roll: Int, edit done: Set<Text>) {
  var game = copy games[games.size - 1]
  is_playing = game.outcome() == :playing
  cuts = if is_playing { cuts_to_free(game.chart, game.level.plan[game.turn]) } else { [] }
  mendable = game.drawn.keys().filter(seam => game.can_mend(seam))
  if roll == 0 and games.size > 1 and game != games[0] {
    tab.click("Start over")
    games.push(copy games[0])
    done.add("start over")
  } else if (roll < 4 or not is_playing) and games.size > 1 {
    tab.click("Undo")
    _ = games.pop()
    done.add("undo")
  } else if roll < 6 and mendable.last() is some(seam) {
    tap_seam(tab, seam)
    game.mend(seam)
    games.push(game)
    done.add(if games[games.size - 1].turn > 0 { "late mend" } else { "mend" })
  } else if cuts.first() is some(seam) {
    tap_seam(tab, seam)
    game.crack(seam)
    games.push(game)
  } else {
    tab.click(css(".controls .primary"))
    _ = game.run_tide()
    done.add(game.outcome().name)
    games.push(game)
  }
}

test "the page agrees with a list of games, through cuts, mends, tides, Undo and starting over" {
  set_time_limit(3m)
  tab = open_still()
  choose_level(tab, 2)
  var rng = random.new(1), games: List<Game> = [Game(levels[1])], done = Set<Text>()
  for _ in 0..70 {
    move_at_random(tab, edit games, rng.below(20), edit done)
    expect_shown(tab, games)
  }

  expect done.keys().sorted() == ["escaped", "late mend", "mend", "playing", "start over", "undo"]
}

test "reloads and visits to other levels change no level's list of games, unless it was won" {
  set_time_limit(5m)
  tab = open_still()
  var lists: List<List<Game>> = levels[..3].map(level => List.filled(1, Game(level)))
  var rng = random.new(1), open = 0, done = Set<Text>()
  for _ in 0..100 {
    if rng.chance(0.25) {
      left = copy lists[open][lists[open].size - 1]
      done.add("leave {left.outcome().name} {if left.turn > 0 { "late" } else { "early" }}")
      if left.outcome() == :escaped { lists[open].truncate(1) }
      next = rng.below(lists.size)
      if next == open { tab.reload() } else { choose_level(tab, next + 1) }
      open = next
    } else {
      move_at_random(tab, edit lists[open], rng.below(20), edit done)
    }

    expect_shown(tab, lists[open])
  }

  for kind in ["leave playing late", "leave escaped late", "mend", "start over", "undo"] {
    expect done.has(kind)
  }
}

test "each cut and mend by the keyboard is a step of Undo, and a refused one is none" {
  tab = open_game()
  tab.focus(css(chart))
  for key in ["shift+right", "right"] { tab.press(key) }
  expect tab.is_disabled("Undo")
  for key in ["shift+right", "shift+right", "shift+left"] { tab.press(key) }
  for left in [7, 6, 7] {
    expect text_of(tab, "#crack-left") == "{left} of 8"
    tab.press("ctrl+z")
  }

  expect text_of(tab, "#crack-left") == "8 of 8" and tab.is_disabled("Undo")
}

test "a level that's lost, or only under way, earns no stars" {
  tab = open_still()
  for _ in 0..2 { tab.click(css(".controls .primary")) }
  expect tab.is_visible("The freeze has set in")
  tab.click("Levels")
  expect text_of(tab, "#total-stars") == "0 of 36 stars"
}

// The middle of a control, in pixels from the chart's corner.
fn place_under(tab: BrowserTab, control: BoundingBox) -> (F64, F64) {
  board = tab.bounding_box(css(chart))
  (control.x + control.width / 2.0 - board.x, control.y + control.height / 2.0 - board.y)
}

// Clicks a control twice, with a mouse or with a finger that lands a little apart the second time.
fn click_twice(tab: BrowserTab, target: Str, is_touch: Bool) {
  if not is_touch { return tab.double_click(target) }
  control = tab.bounding_box(target)
  tab.tap(target)
  wait(200ms)
  (x, y) = place_under(tab, control)
  tab.finger_down(css(chart), x + 6.0, y - 6.0)
  tab.finger_up()
}

test "no control that covers the chart lets a second click through to the ice" {
  set_time_limit(3m)
  is_touch = each(false, true)
  tab = open_still()
  tab.click("Levels")
  click_twice(tab, css(".levels li:nth-child(6) .tile"), is_touch)
  expect text_of(tab, "#crack-left") == "21 of 21"

  // In a window of this shape, the chart grows back into the card's place.
  tab.resize(520, 480)
  for label in ["Back one tide", "Try again"] {
    while tab.count(css(".ending")) == 0 { tab.press("t") }
    click_twice(tab, label, is_touch)
    expect text_of(tab, "#crack-left") == "21 of 21"
  }

  choose_level(tab, 1)
  for (label, untouched) in [("Play again", "8 of 8"), ("Next level", "17 of 17")] {
    draw(tab, first_notch)
    tab.press("t")
    click_twice(tab, label, is_touch)
    expect text_of(tab, "#crack-left") == untouched
  }
}

test "nor does the help's Close button, which can be over the ice on a tablet" {
  set_time_limit(2m)
  tab = open_game()
  choose_level(tab, 10)
  tab.resize(768, 1280)
  tab.click("How to play")
  tab.double_click("Close")
  expect text_of(tab, "#crack-left") == "34 of 34"
}

test "a tap where a control has just been does crack the ice, after a moment" {
  set_time_limit(2m)
  tab = open_game()
  tab.click("Levels")
  sixth_level = css(".levels li:nth-child(6) .tile")
  (x, y) = place_under(tab, tab.bounding_box(sixth_level))
  click_and_wait(tab, sixth_level)
  tab.finger_down(css(chart), x, y)
  tab.finger_up()
  expect text_of(tab, "#crack-left") == "20 of 21"
}
