// Why the search misses nothing: once every trail has been tried, one of them matches any route.
part of route

// Whether one of the trails gets to this cell at least as soon, and with at least as much breath.
spec fn is_matched(trails: [Trail], cell: Cell, dive: Int, length: Int) -> Bool {
  any trail in trails {
    trail.end() == cell and trail.dive <= dive and trail.cells.size <= length
  }
}

// Whether there's nothing to gain by going on from this trail to the next cell.
spec fn is_tried(chart: Chart, breath: Size, trails: [Trail], trail: Trail, next: Cell) -> Bool {
  if trail.end().touches(next) and can_go_on(chart, breath, trail, next) {
    is_matched(trails, next, dive_at(chart, trail, next), trail.cells.size + 1)
  }
}

spec fn is_explored(chart: Chart, breath: Size, trails: [Trail], done: Int) -> Bool {
  done <= trails.size and every i in 0..done {
    every next: Cell { is_tried(chart, breath, trails, trails[i], next) }
  }
}

// How many cells of ice a route ends with.
spec fn last_dive(chart: Chart, route: [Cell]) -> Int {
  claim 0 <= result <= route.size
  claim every i in route.size - result..route.size { chart.ice.has(route[i]) }

  if route.size > 0 and chart.ice.has(route[route.size - 1]) {
    last_dive(chart, route[..route.size - 1]) + 1
  } else {
    0
  }
}

proof fn every_route_is_matched(chart: Chart, breath: Size, trails: [Trail], route: [Cell]) {
  require is_swimmable(chart, breath, route)
  require is_matched(trails, route[0], 0, 1) and is_explored(chart, breath, trails, trails.size)
  claim is_matched(trails, route[route.size - 1], last_dive(chart, route), route.size)

  if route.size > 1 {
    every_route_is_matched(chart, breath, trails, route[..route.size - 1])
  }
}
