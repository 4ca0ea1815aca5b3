import ./rules/helpers { at, cove }

test "the slabs are off the chart before the pod sets out" {
  passage = Passage {
    tide: :east,
    slabs: Set.of([at(4, 1), at(6, 1)]),
    route: [at(1, 1), at(2, 1)],
  }

  playback = Playback { before: Game(cove()), passage }
  expect playback.slide(0.0).x == 0.0 and playback.swum(0.0) < 0.0
  expect playback.slide(playback.drift_seconds()) == Point { x: 12.5, y: 0.0 }
  expect playback.swum(playback.seconds()).is_near(1.0 + pod_length, 0.001)
}

test "a place on a route is between its cells, and stops at either end" {
  route = [at(1, 1), at(2, 1), at(2, 2)]
  expect place_along(route, -3.0) == Point { x: 1.5, y: 1.5 }
  expect place_along(route, 1.25) == Point { x: 2.5, y: 1.75 }
  expect place_along(route, 9.0) == Point { x: 2.5, y: 2.5 }
}

test "a dive is counted from the last air" {
  route = List.filled_by(6, x => at(x, 0))
  ice = Set.of([at(1, 0), at(2, 0), at(4, 0)])
  expect List.filled_by(6, i => dive_along(route, ice, F64(i))) == [0, 1, 2, 0, 1, 0]
}
