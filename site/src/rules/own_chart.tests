import ./helpers { deep_win, notch_win, wide_win }
import ./levels { levels }

const first = Design.of(levels[0])

fn standing(chart: OwnChart) -> (Int?, Int, Text) { (chart.par(), chart.stars, chart.game) }

fn half_played() -> OwnChart {
  var chart = OwnChart("First Breath", first)
  chart.record_win(first, notch_win)
  chart.keep_game(first, "a game")
  chart
}

test "the first win sets par, and gets three stars however long it is" {
  var chart = OwnChart("First Breath", first)
  expect chart.target() is none
  chart.record_win(first, deep_win)
  expect standing(chart) == (6, 3, "")
}

test "a lower par takes no stars away, and a higher one is ignored" {
  var chart = OwnChart("First Breath", first)
  chart.learn(wide_win)
  expect standing(chart) == (4, 0, "")
  chart.record_win(first, deep_win)
  expect standing(chart) == (4, 2, "")
  chart.learn(notch_win)
  chart.learn(wide_win)
  chart.record_win(first, deep_win)
  expect standing(chart) == (3, 2, "") and chart.affordable_win()?.win == notch_win
}

test "an edit drops the par, the stars and the game, and taking it back restores them" {
  var chart = half_played(), edited = first
  chart.redraw(first)
  expect chart == half_played()
  edited.breath = 4
  chart.redraw(edited)
  expect standing(chart) == (none, 0, "")

  // The notch would win this design too, but that isn't the one that was played.
  chart.record_win(first, notch_win)
  chart.keep_game(first, "a stale game")
  expect standing(chart) == (none, 0, "")
  chart.revert(half_played())
  expect chart == half_played()
}

test "a new budget keeps the stars and the game, and the par whenever it can pay for that" {
  (budget, par) = each((99, some(3)), (4, some(3)), (3, some(3)), (2, none), (1, none))
  var chart = half_played()
  chart.redraw(first.with_budget(budget))
  expect standing(chart) == (par, 3, "a game") and chart.target()?.par == par
  expect OwnChart.from_text(chart.to_text()) == chart

  // A tab that has the old budget keeps nothing.
  chart.keep_game(first, "a stale game")
  chart.redraw(first)
  expect chart == half_played()
}

test "a win within the budget replaces one that the budget is too low for" {
  var chart = OwnChart("First Breath", first)
  chart.record_win(first, deep_win)
  chart.redraw(first.with_budget(4))
  chart.learn(deep_win)
  chart.record_win(first, notch_win)
  expect standing(chart) == (none, 3, "")
  chart.record_win(first.with_budget(4), wide_win)
  chart.redraw(first)
  expect standing(chart) == (4, 3, "")
}

test "taking back a new budget takes back what has been played with it" {
  var chart = half_played()
  chart.redraw(first.with_budget(6))
  chart.keep_game(first.with_budget(6), "a later game")
  chart.revert(half_played())
  expect chart == half_played()
}

test "taking back a new name keeps what has been won since" {
  var chart = half_played()
  chart.name = "Narrows"
  chart.revert(OwnChart("First Breath", first))
  expect chart == half_played()
}

test "a chart comes back from its text, but without a win that's false" {
  text = half_played().to_text()
  expect OwnChart.from_text(text) == half_played()
  expect OwnChart.from_text(text[..text.size - 1]) is none
  expect OwnChart.from_text(text.replace(`"breath":3`, `"breath":2`)).map(standing)
    == (none, 0, "a game")
}

expect Name.of("") is none and Name.of("x".repeat(31)) is none
expect Name.of("🐋".repeat(30)) is not none

test "a chart that's saved late has both tabs' settings, the better win and the newer game" {
  base = OwnChart("First Breath", first)
  var mine = half_played(), theirs = copy base
  mine.name = "Narrows"
  theirs.learn(wide_win)
  theirs.redraw(first.with_budget(9))
  merged = OwnChart.merged(base, mine, theirs)
  expect standing(merged) == (3, 3, "a game")
  expect merged.name == "Narrows" and merged.design == first.with_budget(9)

  theirs.learn(notch_win)
  theirs.keep_game(first.with_budget(9), "a newer game")
  mine = copy base
  mine.record_win(first, deep_win)
  mine.keep_game(first, "a game")
  expect standing(OwnChart.merged(base, mine, theirs)) == (3, 3, "a newer game")
}

test "a map that's saved late outlasts another tab's moves, but not its stars or its own map" {
  base = OwnChart("First Breath", first)
  var mine = copy base, theirs = copy base, redrawn = copy base, edited = first
  edited.breath = 4
  mine.redraw(edited)
  mine.record_win(edited, notch_win)
  theirs.keep_game(first, "a game")
  expect OwnChart.merged(base, mine, theirs) == mine
  edited.breath = 5
  redrawn.redraw(edited)
  for later in [half_played(), redrawn] { expect OwnChart.merged(base, mine, later) == later }
}
