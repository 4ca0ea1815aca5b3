import ./rules/grid { Tide, cell_at }
import ./rules/helpers { at, cove, random_turns }

test "the slabs are off the chart before the pod sets out" {
  passage = Passage {
    tide: :east,
    slabs: Set.of([at(4, 1), at(6, 1)]),
    route: [at(1, 1), at(2, 1)],
  }

  playback = Playback { before: Game(cove()), passage }
  expect playback.slide(0.0).x == 0.0 and playback.swum(0.0) < 0.0
  expect playback.slide(playback.drift_seconds()) == Point { x: 12.5, y: 0.0 }
  expect playback.swum(playback.seconds()).is_near(1.0 + pod_length, 0.001)
}

test "a place on a route is between its cells, and stops at either end" {
  route = [at(1, 1), at(2, 1), at(2, 2)]
  expect place_along(route, -3.0) == Point { x: 1.5, y: 1.5 }
  expect place_along(route, 1.25) == Point { x: 2.5, y: 1.75 }
  expect place_along(route, 9.0) == Point { x: 2.5, y: 2.5 }
}

test "a dive is counted from the last air" {
  route = List.filled_by(6, x => at(x, 0))
  ice = Set.of([at(1, 0), at(2, 0), at(4, 0)])
  expect List.filled_by(6, i => dive_along(route, ice, i)) == [0, 1, 2, 0, 1, 0]
}

// The cell that's under the middle of a drifting one, unless that has left the chart.
fn cell_under(cell: Cell, slide: Point) -> Cell? {
  place = center(cell) + slide
  cell_at(place.x.floor().to_int_clamped(), place.y.floor().to_int_clamped())
}

test "on any tide, slabs slide straight off the chart, over nothing that stays" (seed: Int) {
  for before in random_turns(seed) {
    var game = copy before
    passage = game.run_tide() else panic("the game isn't over")
    playback = Playback { before, passage }
    for frame in 0..200 {
      elapsed = F64(frame) / 60.0
      for cell in passage.slabs {
        under = cell_under(cell, playback.slide(elapsed)) else continue
        expect playback.swum(elapsed) < 0.0 and not game.chart.is_solid(under)
        expect under == cell or cell.drifts_into(under, passage.tide)
      }
    }
  }
}
