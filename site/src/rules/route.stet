// Where the pod can swim. The calf's breath is how many cells of ice it can pass under in a row.
import ./chart { Chart }
import ./grid { Cell }

part route_proof

// Whether the pod can swim this route: a cell at a time, through deep water, from one opening to
// another, and never under more ice in a row than the calf has breath for.
pub spec fn is_safe(chart: Chart, breath: Size, route: [Cell]) -> Bool {
  is_swimmable(chart, breath, route) and chart.is_open(route[route.size - 1])
}

// The same, for a route that may still be under the ice at its end.
spec fn is_swimmable(chart: Chart, breath: Size, route: [Cell]) -> Bool {
  route.size > 0
    and chart.is_open(route[0])
    and every cell in route { not chart.land.has(cell) and not chart.shoals.has(cell) }
    and every i in 1..route.size { route[i - 1].touches(route[i]) }
    and every i in breath..route.size {
      any j in i - breath..=i { not chart.ice.has(route[j]) }
    }
}

// The calf never drowns: no stretch of a safe route that's all under ice is longer than its breath.
pub proof fn no_gap_is_too_long(chart: Chart, breath: Size, route: [Cell], from: Size, to: Size) {
  require is_safe(chart, breath, route) and from <= to <= route.size
  require every i in from..to { chart.ice.has(route[i]) }
  claim to - from <= breath
}

pub spec fn has_way_out(chart: Chart, breath: Size, start: Cell) -> Bool {
  any route: List<Cell> {
    is_safe(chart, breath, route) and route[0] == start and chart.sea.has(route[route.size - 1])
  }
}

// Whether no safe route from the same start ends nearer to the sea, or as near in fewer moves.
pub spec fn is_best(chart: Chart, breath: Size, route: [Cell]) -> Bool {
  opaque

  any distances: Map<Cell, Int> {
    measures_to_sea(chart, distances) and is_unbeaten(chart, breath, distances, route)
  }
}

spec fn is_unbeaten(chart: Chart, breath: Size, distances: Map<Cell, Int>, route: [Cell]) -> Bool {
  every other: List<Cell> {
    if is_safe(chart, breath, other) and other[0] == route[0] {
      distance_of(distances, route) < distance_of(distances, other)
        or (distance_of(distances, route) == distance_of(distances, other)
          and route.size <= other.size)
    }
  }
}

spec fn distance_of(distances: Map<Cell, Int>, route: [Cell]) -> Int {
  distances.get(route[route.size - 1]) else Int.max_value()
}

// Whether these are the lengths of the shortest ways to the sea through deep water. The sea is at
// 0, every other cell is one further than its nearest neighbor, and no neighbor is left out.
spec fn measures_to_sea(chart: Chart, distances: Map<Cell, Int>) -> Bool {
  every cell in chart.sea { distances.get(cell) == 0 }
    and every cell, distance in distances { has_way_down(chart, distances, cell, distance) }
    and every cell, _ in distances {
      every next: Cell { is_measured(chart, distances, cell, next) }
    }
}

spec fn has_way_down(chart: Chart, distances: Map<Cell, Int>, cell: Cell, distance: Int) -> Bool {
  chart.sea.has(cell)
    or (distance > 0 and chart.is_deep(cell) and any nearer: Cell {
      nearer.touches(cell) and distances.get(nearer) is some(less) and less == distance - 1
    })
}

spec fn is_measured(chart: Chart, distances: Map<Cell, Int>, cell: Cell, next: Cell) -> Bool {
  if cell.touches(next) and chart.is_deep(next) {
    distances.get(cell) is some(here) and distances.get(next) is some(there) and there <= here + 1
  }
}

// The start of a route. `dive` counts the cells of ice that it has passed under since its last air.
pub data Trail { cells: List<Cell>, dive: Size } where dive < cells.size

pub fn Trail.end(self) -> Cell { @cells[@cells.size - 1] }

spec fn is_sound(chart: Chart, breath: Size, trail: Trail) -> Bool {
  is_swimmable(chart, breath, trail.cells)
    and trail.dive <= breath
    and not chart.ice.has(trail.cells[trail.cells.size - 1 - trail.dive])
}

spec fn dive_at(chart: Chart, trail: Trail, next: Cell) -> Int {
  if chart.ice.has(next) { trail.dive + 1 } else { 0 }
}

spec fn can_go_on(chart: Chart, breath: Size, trail: Trail, next: Cell) -> Bool {
  chart.is_deep(next) and dive_at(chart, trail, next) <= breath
}

// The trail with one more cell, unless the calf couldn't follow it there.
fn Trail.then(self, next: Cell, chart: Chart, breath: Size) -> Trail? {
  proved require is_sound(chart, breath, self) and @end().touches(next)
  claim if result is some(longer) {
    is_sound(chart, breath, longer) and longer.cells[0] == @cells[0]
  }

  claim (result is none) == not can_go_on(chart, breath, self, next)
  claim if result is some(longer) {
    longer.end() == next
      and longer.dive == dive_at(chart, self, next)
      and longer.cells.size == @cells.size + 1
  }

  dive = if chart.ice.has(next) { @dive + 1 } else { 0 }
  if not chart.is_deep(next) or dive > breath { return none }
  Trail { cells: @cells + [next], dive }
}

// Trails to every cell that the pod can get to, with the shortest first.
pub fn explore(chart: Chart, breath: Size, start: Cell) -> List<Trail> {
  proved require chart.is_open(start)
  claim every trail in result { is_sound(chart, breath, trail) and trail.cells[0] == start }
  claim is_matched(result, start, 0, 1) and is_explored(chart, breath, result, result.size)
  claim is_shortest_first(result)

  var trails: List<Trail> = [Trail { cells: [start], dive: 0 }], done = 0

  // A cell is worth a second visit if the calf would get there with more breath left.
  var least_dive = Map.of([start], cell => (cell, 0))
  while done < trails.size {
    invariant is_search_state(chart, breath, start, trails, done, least_dive)

    trail = copy trails[done]
    neighbors = trail.end().neighbors()
    for at, next in neighbors {
      invariant done < trails.size and trails[done] == trail
      invariant is_search_state(chart, breath, start, trails, done, least_dive)
      invariant every k in 0..at { is_tried(chart, breath, trails, trail, neighbors[k]) }
      invariant every found in trails { is_sound(chart, breath, found) and found.cells[0] == start }

      longer = trail.then(next, chart, breath) else continue
      if least_dive.get(next) is some(least) and least <= longer.dive { continue }
      least_dive[next] = longer.dive
      trails.push(longer)
    }

    done += 1
  }

  trails
}

// How far each cell would be from the sea if there were no ice.
fn distances_to_sea(chart: Chart) -> Map<Cell, Int> {
  claim measures_to_sea(chart, result)

  var distances = Map.of(chart.sea.keys(), cell => (cell, 0)), queue = chart.sea.keys(), done = 0
  while queue.get(done) is some(cell) {
    invariant is_measuring_state(chart, distances, queue, done)

    neighbors = cell.neighbors()
    for at, next in neighbors {
      invariant done < queue.size and queue[done] == cell
      invariant is_measuring_state(chart, distances, queue, done)
      invariant every k in 0..at { is_measured(chart, distances, cell, neighbors[k]) }

      if distances.has(next) or not chart.is_deep(next) { continue }
      distances[next] = distances[cell] + 1
      queue.push(next)
    }

    done += 1
  }

  distances
}

// The shortest route to the opening that's nearest to the sea, of those that the pod can get to.
// It's just `start` if none is nearer than that.
pub fn best_route(chart: Chart, breath: Size, start: Cell) -> List<Cell> {
  proved require chart.is_open(start)
  claim is_safe(chart, breath, result) and result[0] == start
  claim is_best(chart, breath, result)
  claim if has_way_out(chart, breath, start) { chart.sea.has(result[result.size - 1]) }

  distances = distances_to_sea(chart)
  trails = explore(chart, breath, start)
  surfaced = trails.filter(trail => chart.is_open(trail.end()))
  prove every other: List<Cell> {
    if is_safe(chart, breath, other) and other[0] == start {
      any trail in surfaced {
        trail.end() == other[other.size - 1] and trail.cells.size <= other.size
      }
    }
  } by {
    every_route_is_matched(chart, breath, trails, other)
  }

  if surfaced.min_by(trail => distances.get(trail.end()) else Int.max_value()) is some(best) {
    prove is_unbeaten(chart, breath, distances, best.cells)
    return best.cells
  }

  panic("the pod can always stay where it is")
}
