import ./drift { leaving }
import ./grid { seam_between }
import ./helpers { at, cove, random_chart, random_turns, seams_around }

fn cove_with_loose(slabs: [List<Cell>]) -> Game {
  var game = Game(cove(budget: 20))
  for seam in slabs.flat_map(slab => seams_around(slab)) {
    if game.refusal(seam) is none { game.crack(seam) }
  }

  game
}

test "a hole is in reach if the calf has the breath for the ice before it" {
  forecast = Forecast.of(Game(cove()))
  expect forecast.in_reach.same_as(Set.of([at(2, 1), at(3, 1), at(4, 1), at(2, 2), at(3, 2)]))
  expect forecast.route == [at(1, 1)] and not forecast.is_advance and not forecast.is_escape
  expect forecast.leaving.is_empty() and forecast.jammed.is_empty()
}

test "slabs that would leave are told apart from one that's jammed" {
  forecast = Forecast.of(cove_with_loose([[at(5, 1)], [at(4, 1), at(4, 2)], [at(2, 2)]]))
  expect forecast.leaving.map(slab => slab.size) == [2, 1]
  expect forecast.jammed.map(slab => slab.keys()) == [[at(2, 2)]]
  expect forecast.snags == [at(2, 1)]
}

test "the forecast is what then happens" {
  var game = cove_with_loose([[at(4, 1)]])
  forecast = Forecast.of(game)
  passage = game.run_tide() else panic("the game isn't over")
  expect forecast.leaving == [passage.slabs] and forecast.route == passage.route
  expect forecast.is_advance and forecast.is_escape and game.outcome() == :escaped
}

test "the ice that leaves is made of whole slabs" (seed: Int, tide: Tide) {
  chart = random_chart(seed)
  gone = leaving(chart, tide)
  expect loose_ice(chart).has_all(gone)
  expect slabs_in(chart, gone).sum(slab => slab.size) == gone.size
}

test "the reach is counted from the holes that this tide will open" {
  forecast = Forecast.of(cove_with_loose([[at(2, 1)]]))
  expect forecast.in_reach.has(at(5, 1)) and not forecast.in_reach.has(at(6, 1))
  expect not forecast.in_reach.has(at(2, 1))
}

test "on every turn of any play, the forecast is what then happens" (seed: Int) {
  for before in random_turns(seed) {
    forecast = Forecast.of(before)
    var game = copy before
    passage = game.run_tide() else panic("the game isn't over")
    expect forecast.leaving.flat_map(slab => slab.keys()).sorted_by(cell => (cell.y, cell.x))
      == passage.slabs.keys().sorted_by(cell => (cell.y, cell.x))
    expect forecast.route == passage.route
    expect forecast.is_escape == (game.outcome() == :escaped)
    expect forecast.is_advance == not passage.route.all(cell => before.chart.is_open(cell))
  }
}

// Whether the pod could swim to this cell of ice if it were a hole.
fn could_surface_at(game: Game, hole: Cell) -> Bool {
  var chart = copy game.chart
  chart.ice.swap_remove(hole)
  if not chart.is_open(game.pod) { panic("the pod always has air") }
  explore(chart, game.level.breath, game.pod).any(trail => trail.end() == hole)
}

test "the tint is on just the ice where the pod could use one more hole" (seed: Int) {
  before = random_turns(seed).last() else return
  var game = copy before
  _ = game.run_tide()
  expect Forecast.of(before).in_reach
    .same_as(game.chart.ice.filter(hole => could_surface_at(game, hole)))
}

// A plain model, which spreads out from the land through every seam that's whole.
fn landfast_ice(chart: Chart) -> Set<Cell> {
  var fast = Set<Cell>()
  loop {
    wider = chart.ice.filter(cell => cell.neighbors().any(other => {
      (chart.land.has(other) or fast.has(other)) and not chart.cracks.has(seam_between(cell, other))
    }))

    if wider.size == fast.size { return fast }
    fast = wider
  }
}

test "loose ice that stays is shown as jammed, with a cross on something in its way" (seed: Int) {
  for before in random_turns(seed) {
    forecast = Forecast.of(before)
    var game = copy before
    passage = game.run_tide() else panic("the game isn't over")
    jammed = forecast.jammed.flat_map(slab => slab.keys())
    expect Set.of(jammed).size == jammed.size
    expect Set.of(jammed).same_as(game.chart.ice.difference(landfast_ice(game.chart)))
    for slab in forecast.jammed {
      expect forecast.snags.any(
        snag => not slab.has(snag) and slab.any(cell => cell.drifts_into(snag, passage.tide))
      )
    }

    for snag in forecast.snags {
      expect game.chart.is_solid(snag) and jammed.any(cell => cell.drifts_into(snag, passage.tide))
    }
  }
}

test "a game that's over has no forecast" {
  var game = Game(cove())
  for _ in 0..3 { _ = game.run_tide() }
  expect Forecast.of(game) == Forecast {}
}
