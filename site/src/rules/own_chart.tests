import ./helpers { deep_win, notch_win, wide_win }
import ./levels { levels }

const first = Design.of(levels[0])

fn standing(chart: OwnChart) -> (Int?, Int, Text) { (chart.best?.par, chart.stars, chart.game) }

fn half_played() -> OwnChart {
  var chart = OwnChart("First Breath", first)
  chart.record_win(first, notch_win)
  chart.keep_game(first, "a game")
  chart
}

test "the first win sets par, and gets three stars however long it is" {
  var chart = OwnChart("First Breath", first)
  expect chart.target() is none
  chart.record_win(first, deep_win)
  expect standing(chart) == (6, 3, "")
}

test "a lower par takes no stars away, and a higher one is ignored" {
  var chart = OwnChart("First Breath", first)
  chart.learn(wide_win)
  expect standing(chart) == (4, 0, "")
  chart.record_win(first, deep_win)
  expect standing(chart) == (4, 2, "")
  chart.learn(notch_win)
  chart.learn(wide_win)
  chart.record_win(first, deep_win)
  expect standing(chart) == (3, 2, "") and chart.best?.win == notch_win
}

test "an edit drops the par, the stars and the game, and taking it back restores them" {
  var chart = half_played(), edited = first
  chart.redraw(first)
  expect chart == half_played()
  edited.budget = 9
  chart.redraw(edited)
  expect standing(chart) == (none, 0, "")

  // The notch would win this design too, but that isn't the one that was played.
  chart.record_win(first, notch_win)
  chart.keep_game(first, "a stale game")
  expect standing(chart) == (none, 0, "")
  chart.revert(half_played())
  expect chart == half_played()
}

test "taking back a new name keeps what has been won since" {
  var chart = half_played()
  chart.name = "Narrows"
  chart.revert(OwnChart("First Breath", first))
  expect chart == half_played()
}

test "a chart comes back from its text, but without a win that's false" {
  text = half_played().to_text()
  expect OwnChart.from_text(text) == half_played()
  expect OwnChart.from_text(text[..text.size - 1]) is none
  expect OwnChart.from_text(text.replace(`"budget":8`, `"budget":2`)).map(standing)
    == (none, 0, "a game")
}

expect Name.of("") is none and Name.of("x".repeat(31)) is none
expect Name.of("🐋".repeat(30)) is not none
