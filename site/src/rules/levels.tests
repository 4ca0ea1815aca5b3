import ./game { Game }
import ./grid { all_cells }
import ./level { cuts_to_free }

test "each level can be won by its plan, for exactly par" {
  for level in levels {
    var game = Game(level)
    for cells in level.plan {
      for seam in cuts_to_free(game.chart, cells) { game.crack(seam) }
      expect (game.run_tide()?.slabs else Set()).same_as(Set.of(cells))
    }

    expect game.outcome() == :escaped and game.drawn.size == level.par()
  }
}

test "the pars are as they were counted, and each leaves room for one, two and three stars" {
  expect levels.map(level => level.par()) == [3, 11, 9, 8, 16, 15, 15, 20, 19, 25, 23, 44]
  for level in levels {
    expect level.target().most_for_two_stars() is some(most) and level.par() < most < level.budget
  }
}

test "no level solves itself, or loses ice before a crack is drawn" {
  for level in levels {
    var game = Game(level)
    for _ in level.tides { _ = game.run_tide() }
    expect game.outcome() == :frozen_in and game.carried_off.is_empty()
  }
}

test "the sea is the only way off a chart that a whale could take" {
  edge = all_cells().filter(cell => cell.neighbors().size < 4)
  for level in levels {
    expect edge.all(cell => level.chart.sea.has(cell) or not level.chart.is_deep(cell))
  }
}
