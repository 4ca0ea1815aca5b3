import ./grid { Cell, seam_between }
import ./helpers { at, cove, length_by_hints, random_turns }
import ./level { Level }
import ./levels { levels }

fn level_hint(game: Game) -> Hint? { hint_for(game, game.level.plan) }

test "following the hints wins every level at par" {
  for level in levels {
    expect length_by_hints(Game(level), level.plan) == level.par()
  }
}

test "there's no hint once the plan can't be paid for" {
  var game = Game(cove(budget: 4))
  game.crack(seam_between(at(2, 1), at(3, 1)))
  expect level_hint(game) is some(:cut(_))
  game.crack(seam_between(at(2, 2), at(3, 2)))
  expect level_hint(game) == :off_course
}

test "there's no hint once the plan's tide has been missed" {
  var game = Game(cove())
  _ = game.run_tide()
  expect level_hint(game) == :off_course
}

test "wherever a careless player is given a hint, following the hints wins" (seed: Int) {
  for game in random_turns(seed) {
    if level_hint(game) == :off_course { continue }
    expect length_by_hints(game, game.level.plan) <= game.level.budget
  }
}

// A game in which the whole plan has been cut at once, but with one slab a cell larger.
fn with_larger_slab(level: Level, turn: Int, extra: Cell) -> Game {
  var game = Game(level), chart = copy level.chart
  for i, planned in level.plan {
    cells = if i == turn { planned + [extra] } else { planned }
    for seam in cuts_to_free(chart, cells) {
      _ = game.crack(seam) catch _ { continue }
    }

    chart.ice.remove_all(Set.of(cells))
  }

  game
}

test "a player whose cracks already win is never told to cut more, or to go back" {
  set_time_limit(2m)
  for level in levels {
    var wins = 0
    for turn, cells in level.plan {
      for extra in Set.of(cells.flat_map(cell => cell.neighbors())).difference(Set.of(cells)) {
        if not level.chart.ice.has(extra) { continue }
        var game = with_larger_slab(level, turn, extra), hints = List<Hint>()
        while level_hint(game) is some(hint) {
          hints.push(hint)
          _ = game.run_tide()
        }

        if game.outcome() != :escaped { continue }
        expect hints.all(hint => hint == :run_tide)
        wins += 1
      }
    }

    expect wins > 0
  }
}
