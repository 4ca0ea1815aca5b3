// What the next tide would do, so that the player can see it before they let it run.
import ./chart { Chart }
import ./drift { leaving }
import ./game { Game }
import ./grid { Cell, Tide }
import ./route { best_route, explore }

pub data Forecast {
  leaving: List<Set<Cell>> = [],  // The slabs that would go.
  jammed: List<Set<Cell>> = [],   // The slabs that are loose, but would stay.
  snags: List<Cell> = [],         // The first things that those would run into.
  in_reach: Set<Cell> = Set(),    // The ice where one more hole would then be within a breath.
  route: List<Cell> = [],
  is_advance: Bool = false,  // Whether that route takes the pod beyond its own pool.
  is_escape: Bool = false,
}

pub fn Forecast.of(game: Game) -> Forecast {
  tide = game.tide() else return Forecast {}
  gone = leaving(game.chart, tide)
  after = Chart { ..game.chart, ice: game.chart.ice.difference(gone) }
  jammed = slabs_in(after, loose_ice(after))
  route = best_route(after, game.level.breath, game.pod)
  visited = explore(after, game.level.breath, game.pod).map(trail => trail.end())
  Forecast {
    leaving: slabs_in(game.chart, gone),
    jammed,
    snags: jammed.flat_map(slab => snags(after, slab, tide)),
    in_reach: Set.of(visited.flat_map(cell => cell.neighbors())).intersection(after.ice),
    route,
    is_advance: route.any(cell => game.chart.ice.has(cell)),
    is_escape: after.sea.has(route[route.size - 1]),
  }
}

// These cells, and all the ice that's frozen to them.
fn frozen_to(chart: Chart, take cells: Set<Cell>) -> Set<Cell> {
  var unvisited = cells.keys()
  while unvisited.pop() is some(cell) {
    for next in cell.neighbors() {
      is_joined = chart.ice.has(next) and chart.are_joined(cell, next)
      if is_joined and cells.add(next) { unvisited.push(next) }
    }
  }

  cells
}

fn loose_ice(chart: Chart) -> Set<Cell> { chart.ice.difference(frozen_to(chart, chart.land)) }

// Sorts loose ice into its separate slabs.
pub fn slabs_in(chart: Chart, loose: Set<Cell>) -> List<Set<Cell>> {
  var slabs = List<Set<Cell>>()
  for cell in loose {
    if not slabs.any(slab => slab.has(cell)) { slabs.push(frozen_to(chart, Set.of([cell]))) }
  }

  slabs
}

// The first solid cell in the way of each of the slab's leading edges.
fn snags(chart: Chart, slab: Set<Cell>, tide: Tide) -> List<Cell> {
  slab.filter_map(cell => {
    var place = try cell.next(tide)
    while not chart.is_solid(place) { place = try place.next(tide) }
    if slab.has(place) { none } else { some(place) }
  })
}
