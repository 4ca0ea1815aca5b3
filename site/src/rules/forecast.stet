// What the next tide would do, so that the player can see it before they let it run.
import ./chart { Chart }
import ./drift { can_leave, is_loose_and_clear }
import ./game { Game, Passage }
import ./grid { Cell, Tide }
import ./route { explore }

pub data Forecast {
  leaving: List<Set<Cell>> = [],  // The slabs that would go.
  jammed: List<Set<Cell>> = [],   // The slabs that are loose, but would stay.
  snags: List<Cell> = [],         // The first things that those would run into.
  in_reach: Set<Cell> = Set(),    // The ice where one more hole would then be within a breath.
  route: List<Cell> = [],
  is_advance: Bool = false,  // Whether that route takes the pod beyond its own pool.
  is_escape: Bool = false,
}

// The tide is run on a copy of the game, so the forecast can't differ from what then happens.
pub fn Forecast.of(game: Game) -> Forecast {
  claim if rehearse(game) is some((later, passage)) {
    result.route == passage.route
      and result.is_escape == (later.outcome() == :escaped)
      and are_slabs_of(result.leaving, passage.slabs)
  }

  (later, passage) = rehearse(game) else return Forecast {}
  prove is_cut_out(game.chart, passage.slabs)
  (after, route) = (later.chart, passage.route)
  jammed = slabs_in(after, loose_ice(after))
  visited = explore(after, game.level.breath, route[0]).map(trail => trail.end())
  Forecast {
    leaving: slabs_in(game.chart, passage.slabs),
    jammed,
    snags: jammed.flat_map(slab => snags(after, slab, passage.tide)),
    in_reach: Set.of(visited.flat_map(cell => cell.neighbors())).intersection(after.ice),
    route,
    is_advance: route.any(cell => game.chart.ice.has(cell)),
    is_escape: after.sea.has(later.pod),
  }
}

// This is only here to be proved. It holds the forecast against the tide that really runs.
pub fn comes_true(take game: Game) -> ProofOnly<Bool> {
  claim result

  forecast = Forecast.of(game)
  passage = game.run_tide() else return proof_only(true)
  proof_only(
    forecast.route == passage.route
      and forecast.is_escape == (game.outcome() == :escaped)
      and are_slabs_of(forecast.leaving, passage.slabs)
  )
}

fn rehearse(take game: Game) -> (Game, Passage)? {
  claim if result is some((_, passage)) { can_leave(old game.chart, passage.slabs, passage.tide) }

  passage = try game.run_tide()
  (game, passage)
}

spec fn are_slabs_of(slabs: [Set<Cell>], cells: Set<Cell>) -> Bool {
  every cell: Cell {
    cells.has(cell) == any slab in slabs { slab.has(cell) }
  }
}

// Whether none of these cells is frozen to any other ice.
spec fn is_cut_out(chart: Chart, cells: Set<Cell>) -> Bool {
  every cell in cells {
    every other in chart.ice {
      if chart.are_joined(cell, other) { cells.has(other) }
    }
  }
}

// These cells, and all the ice that's frozen to them.
fn frozen_to(chart: Chart, take cells: Set<Cell>) -> Set<Cell> {
  claim result.has_all(old cells)
  claim every whole: Set<Cell> {
    if is_cut_out(chart, whole) and whole.has_all(old cells) { whole.has_all(result) }
  }

  var unvisited = cells.keys()
  while unvisited.pop() is some(cell) {
    invariant every other in unvisited { cells.has(other) }

    for next in cell.neighbors() {
      invariant cells.has(cell) and every other in unvisited { cells.has(other) }
      invariant every whole: Set<Cell> {
        if is_cut_out(chart, whole) and whole.has_all(old cells) { whole.has_all(cells) }
      }

      is_joined = chart.ice.has(next) and chart.are_joined(cell, next)
      if is_joined and cells.add(next) { unvisited.push(next) }
    }
  }

  cells
}

fn loose_ice(chart: Chart) -> Set<Cell> { chart.ice.difference(frozen_to(chart, chart.land)) }

// Sorts loose ice into its separate slabs.
pub fn slabs_in(chart: Chart, loose: Set<Cell>) -> List<Set<Cell>> {
  claim if is_cut_out(chart, loose) { are_slabs_of(result, loose) }

  var slabs = List<Set<Cell>>()
  for cell in loose {
    invariant every other in loose {
      _rest.has(other) or any slab in slabs { slab.has(other) }
    }

    invariant if is_cut_out(chart, loose) {
      every slab in slabs { loose.has_all(slab) }
    }

    if not slabs.any(slab => slab.has(cell)) { slabs.push(frozen_to(chart, Set.of([cell]))) }
  }

  slabs
}

// The first solid cell in the way of each of the slab's leading edges.
fn snags(chart: Chart, slab: Set<Cell>, tide: Tide) -> List<Cell> {
  slab.filter_map(cell => {
    var place = try cell.next(tide)
    while not chart.is_solid(place) { place = try place.next(tide) }
    if slab.has(place) { none } else { some(place) }
  })
}
