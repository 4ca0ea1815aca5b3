// Where the pod can swim. The calf's breath is how many cells of ice it can pass under in a row.
import ./chart { Chart }
import ./grid { Cell }

// Whether the pod can swim this route: a cell at a time, through deep water, from one opening to
// another, and never under more ice in a row than the calf has breath for.
pub spec fn is_safe(chart: Chart, breath: Size, route: [Cell]) -> Bool {
  is_swimmable(chart, breath, route) and chart.is_open(route[route.size - 1])
}

// The same, for a route that may still be under the ice at its end.
spec fn is_swimmable(chart: Chart, breath: Size, route: [Cell]) -> Bool {
  route.size > 0
    and chart.is_open(route[0])
    and every cell in route { not chart.land.has(cell) and not chart.shoals.has(cell) }
    and every i in 1..route.size { route[i - 1].touches(route[i]) }
    and every i in breath..route.size {
      any j in i - breath..=i { not chart.ice.has(route[j]) }
    }
}

// The calf never drowns: no stretch of a safe route that's all under ice is longer than its breath.
pub proof fn no_gap_is_too_long(chart: Chart, breath: Size, route: [Cell], from: Size, to: Size) {
  require is_safe(chart, breath, route) and from <= to <= route.size
  require every i in from..to { chart.ice.has(route[i]) }
  claim to - from <= breath
}

// The start of a route. `dive` counts the cells of ice that it has passed under since its last air.
pub data Trail { cells: List<Cell>, dive: Size } where dive < cells.size

pub fn Trail.end(self) -> Cell { @cells[@cells.size - 1] }

spec fn is_sound(chart: Chart, breath: Size, trail: Trail) -> Bool {
  is_swimmable(chart, breath, trail.cells)
    and trail.dive <= breath
    and not chart.ice.has(trail.cells[trail.cells.size - 1 - trail.dive])
}

// The trail with one more cell, unless the calf couldn't follow it there.
fn Trail.then(self, next: Cell, chart: Chart, breath: Size) -> Trail? {
  proved require is_sound(chart, breath, self) and @end().touches(next)
  claim if result is some(longer) {
    is_sound(chart, breath, longer) and longer.cells[0] == @cells[0]
  }

  dive = if chart.ice.has(next) { @dive + 1 } else { 0 }
  if not chart.is_deep(next) or dive > breath { return none }
  Trail { cells: @cells + [next], dive }
}

// Trails to every cell that the pod can get to, with the shortest first.
pub fn explore(chart: Chart, breath: Size, start: Cell) -> List<Trail> {
  proved require chart.is_open(start)
  claim every trail in result { is_sound(chart, breath, trail) and trail.cells[0] == start }

  var trails: List<Trail> = [Trail { cells: [start], dive: 0 }], done = 0

  // A cell is worth a second visit if the calf would get there with more breath left.
  var least_dive = Map.of([start], cell => (cell, 0))
  while done < trails.size {
    trail = copy trails[done]
    done += 1
    for next in trail.end().neighbors() {
      invariant every found in trails { is_sound(chart, breath, found) and found.cells[0] == start }

      longer = trail.then(next, chart, breath) else continue
      if least_dive.get(next) is some(least) and least <= longer.dive { continue }
      least_dive[next] = longer.dive
      trails.push(longer)
    }
  }

  trails
}

// How far each cell would be from the sea if there were no ice.
fn distances_to_sea(chart: Chart) -> Map<Cell, Int> {
  var distances = Map.of(chart.sea.keys(), cell => (cell, 0)), queue = chart.sea.keys(), done = 0
  while queue.get(done) is some(cell) {
    done += 1
    for next in cell.neighbors() {
      if distances.has(next) or not chart.is_deep(next) { continue }
      distances[next] = distances[cell] + 1
      queue.push(next)
    }
  }

  distances
}

// The shortest route to the opening that's nearest to the sea, of those that the pod can get to.
// It's just `start` if none is nearer than that.
pub fn best_route(chart: Chart, breath: Size, start: Cell) -> List<Cell> {
  proved require chart.is_open(start)
  claim is_safe(chart, breath, result) and result[0] == start

  distances = distances_to_sea(chart)
  surfaced = explore(chart, breath, start).filter(trail => chart.is_open(trail.end()))
  if surfaced.min_by(trail => distances.get(trail.end()) else Int.max_value()) is some(best) {
    return best.cells
  }

  panic("the pod can always stay where it is")
}
