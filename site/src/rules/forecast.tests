import ./helpers { at, cove, random_chart, seams_around }

fn cove_with_loose(slabs: [List<Cell>]) -> Game {
  var game = Game(cove(budget: 20))
  for seam in slabs.flat_map(slab => seams_around(slab)) {
    if game.refusal(seam) is none { game.crack(seam) }
  }

  game
}

test "a hole is in reach if the calf has the breath for the ice before it" {
  forecast = Forecast.of(Game(cove()))
  expect forecast.in_reach.same_as(Set.of([at(2, 1), at(3, 1), at(4, 1), at(2, 2), at(3, 2)]))
  expect forecast.route == [at(1, 1)] and not forecast.is_advance and not forecast.is_escape
  expect forecast.leaving.is_empty() and forecast.jammed.is_empty()
}

test "slabs that would leave are told apart from one that's jammed" {
  forecast = Forecast.of(cove_with_loose([[at(5, 1)], [at(4, 1), at(4, 2)], [at(2, 2)]]))
  expect forecast.leaving.map(slab => slab.size) == [2, 1]
  expect forecast.jammed.map(slab => slab.keys()) == [[at(2, 2)]]
  expect forecast.snags == [at(2, 1)]
}

test "the forecast is what then happens" {
  var game = cove_with_loose([[at(4, 1)]])
  forecast = Forecast.of(game)
  passage = game.run_tide() else panic("the game isn't over")
  expect forecast.leaving == [passage.slabs] and forecast.route == passage.route
  expect forecast.is_advance and forecast.is_escape and game.outcome() == :escaped
}

test "the ice that leaves is made of whole slabs" (seed: Int, tide: Tide) {
  chart = random_chart(seed)
  gone = leaving(chart, tide)
  expect loose_ice(chart).has_all(gone)
  expect slabs_in(chart, gone).sum(slab => slab.size) == gone.size
}

test "the reach is counted from the holes that this tide will open" {
  forecast = Forecast.of(cove_with_loose([[at(2, 1)]]))
  expect forecast.in_reach.has(at(5, 1)) and not forecast.in_reach.has(at(6, 1))
  expect not forecast.in_reach.has(at(2, 1))
}
