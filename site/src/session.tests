// Whole sessions at the page, which put the state in play.stet to work.
import random
import test_tabs { BrowserTab, css }
import ./rules/game { Game }
import ./rules/grid { Seam }
import ./rules/level { cuts_to_free }
import ./rules/levels { levels }
import ./player { chart, choose_level, open_game, open_still, tap, text_of }

with test_tabs

fn tap_seam(tab: BrowserTab, seam: Seam) {
  (from, to) = seam.ends()
  tap(tab, F64(from.x + to.x) / 2.0, F64(from.y + to.y) / 2.0)
}

fn expect_shown(tab: BrowserTab, games: [Game]) {
  game = games[games.size - 1]
  expect text_of(tab, "#crack-left")
    == "{game.level.budget - game.drawn.size} of {game.level.budget}"
  expect text_of(tab, "#ice") == "{game.chart.ice.size} here, {game.carried_off.size} carried off"
  expect tab.count(css(".tides .past")) == game.turn
  expect (tab.count(css(".ending")) == 0) == (game.outcome() == :playing)
  expect tab.is_disabled("Undo") == (games.size == 1)
}

// The model is a plain list of every game so far, from which Undo drops the last.
fn move_at_random(tab: BrowserTab, edit games: List<Game>, roll: Int, edit done: Set<Text>) {
  var game = copy games[games.size - 1]
  is_playing = game.outcome() == :playing
  cuts = if is_playing { cuts_to_free(game.chart, game.level.plan[game.turn]) } else { [] }
  mendable = game.drawn.keys().filter(seam => game.can_mend(seam))
  if roll == 0 and games.size > 1 and game != games[0] {
    tab.click("Start over")
    games.push(copy games[0])
    done.add("start over")
  } else if (roll < 4 or not is_playing) and games.size > 1 {
    tab.click("Undo")
    _ = games.pop()
    done.add("undo")
  } else if roll < 6 and mendable.last() is some(seam) {
    tap_seam(tab, seam)
    game.mend(seam)
    games.push(game)
    done.add(if games[games.size - 1].turn > 0 { "late mend" } else { "mend" })
  } else if cuts.first() is some(seam) {
    tap_seam(tab, seam)
    game.crack(seam)
    games.push(game)
  } else {
    tab.click(css(".controls .primary"))
    _ = game.run_tide()
    done.add(game.outcome().name)
    games.push(game)
  }
}

test "the page agrees with a list of games, through cuts, mends, tides, Undo and starting over" {
  set_time_limit(3m)
  tab = open_still()
  choose_level(tab, 2)
  var rng = random.new(1), games: List<Game> = [Game(levels[1])], done = Set<Text>()
  for _ in 0..70 {
    move_at_random(tab, edit games, rng.below(20), edit done)
    expect_shown(tab, games)
  }

  expect done.keys().sorted() == ["escaped", "late mend", "mend", "playing", "start over", "undo"]
}

test "reloads and visits to other levels change no level's list of games, unless it was won" {
  set_time_limit(5m)
  tab = open_still()
  var lists: List<List<Game>> = levels[..3].map(level => List.filled(1, Game(level)))
  var rng = random.new(1), open = 0, done = Set<Text>()
  for _ in 0..100 {
    if rng.chance(0.25) {
      left = copy lists[open][lists[open].size - 1]
      done.add("leave {left.outcome().name} {if left.turn > 0 { "late" } else { "early" }}")
      if left.outcome() == :escaped { lists[open].truncate(1) }
      next = rng.below(lists.size)
      if next == open { tab.reload() } else { choose_level(tab, next + 1) }
      open = next
    } else {
      move_at_random(tab, edit lists[open], rng.below(20), edit done)
    }

    expect_shown(tab, lists[open])
  }

  for kind in ["leave playing late", "leave escaped late", "mend", "start over", "undo"] {
    expect done.has(kind)
  }
}

test "each cut and mend by the keyboard is a step of Undo, and a refused one is none" {
  tab = open_game()
  tab.focus(css(chart))
  for key in ["shift+right", "right"] { tab.press(key) }
  expect tab.is_disabled("Undo")
  for key in ["shift+right", "shift+right", "shift+left"] { tab.press(key) }
  for left in [7, 6, 7] {
    expect text_of(tab, "#crack-left") == "{left} of 8"
    tab.press("ctrl+z")
  }

  expect text_of(tab, "#crack-left") == "8 of 8" and tab.is_disabled("Undo")
}

test "a level that's lost, or only under way, earns no stars" {
  tab = open_still()
  for _ in 0..2 { tab.click(css(".controls .primary")) }
  expect tab.is_visible("The freeze has set in")
  tab.click("Levels")
  expect text_of(tab, "#total-stars") == "0 of 36 stars"
}
