// Why the two searches in route.stet miss nothing.
part of route

// Whether one of the trails gets to this cell at least as soon, and with at least as much breath.
spec fn is_matched(trails: [Trail], cell: Cell, dive: Int, length: Int) -> Bool {
  any trail in trails {
    trail.end() == cell and trail.dive <= dive and trail.cells.size <= length
  }
}

// Whether there's nothing to gain by going on from this trail to the next cell.
spec fn is_tried(chart: Chart, breath: Size, trails: [Trail], trail: Trail, next: Cell) -> Bool {
  if trail.end().touches(next) and can_go_on(chart, breath, trail, next) {
    is_matched(trails, next, dive_at(chart, trail, next), trail.cells.size + 1)
  }
}

spec fn is_explored(chart: Chart, breath: Size, trails: [Trail], done: Int) -> Bool {
  done <= trails.size and every i in 0..done {
    every next: Cell { is_tried(chart, breath, trails, trails[i], next) }
  }
}

spec fn is_shortest_first(trails: [Trail]) -> Bool {
  every j in 0..trails.size {
    every i in 0..j { trails[i].cells.size <= trails[j].cells.size }
  }
}

// The trails before `done` have been tried. The rest differ in length by one cell at most.
spec fn is_search_state(
  chart: Chart,
  breath: Size,
  start: Cell,
  trails: [Trail],
  done: Int,
  least_dive: Map<Cell, Int>,
) -> Bool {
  is_matched(trails, start, 0, 1)
    and 0 <= done
    and is_explored(chart, breath, trails, done)
    and is_shortest_first(trails)
    and (done == trails.size
      or every found in trails { found.cells.size <= trails[done].cells.size + 1 })
    and every cell, least in least_dive {
      any found in trails { found.end() == cell and found.dive == least }
    }
}

// How many cells of ice a route ends with.
spec fn last_dive(chart: Chart, route: [Cell]) -> Int {
  claim 0 <= result <= route.size
  claim every i in route.size - result..route.size { chart.ice.has(route[i]) }

  if route.size > 0 and chart.ice.has(route[route.size - 1]) {
    last_dive(chart, route[..route.size - 1]) + 1
  } else {
    0
  }
}

// Once every trail has been tried, one of them does as well as any route could.
proof fn every_route_is_matched(chart: Chart, breath: Size, trails: [Trail], route: [Cell]) {
  require is_swimmable(chart, breath, route)
  require is_matched(trails, route[0], 0, 1) and is_explored(chart, breath, trails, trails.size)
  claim is_matched(trails, route[route.size - 1], last_dive(chart, route), route.size)

  if route.size > 1 {
    every_route_is_matched(chart, breath, trails, route[..route.size - 1])
  }
}

// The queue has each measured cell, nearest first. Those before `done` have measured neighbors.
spec fn is_measuring_state(
  chart: Chart,
  distances: Map<Cell, Int>,
  queue: [Cell],
  done: Int,
) -> Bool {
  0 <= done <= queue.size
    and every cell: Cell { distances.has(cell) == queue.has(cell) }
    and every cell in chart.sea { distances.get(cell) == 0 }
    and every cell, distance in distances { has_way_down(chart, distances, cell, distance) }
    and every i in 0..done {
      every next: Cell { is_measured(chart, distances, queue[i], next) }
    }
    and every j in 0..queue.size {
      every i in 0..j { distances[queue[i]] <= distances[queue[j]] }
    }
    and (done == queue.size
      or every _, distance in distances { distance <= distances[queue[done]] + 1 })
}
