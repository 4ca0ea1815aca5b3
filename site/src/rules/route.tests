import ./chart { marked }
import ./grid { all_cells, cell_at }
import ./helpers { at, random_chart }
import ./levels { levels }

fn route_on(map: Str, breath: Size) -> List<Cell> {
  (chart, start) = (Chart.from_map(map), marked(map, "B")[0])
  if not chart.is_open(start) { panic("the pod starts in open water") }
  best_route(chart, breath, start)
}

const strait = """
  B o o . o o o ~ ~
  # # # # # # # # #
  """

test "the pod crosses a gap of exactly one breath, and waits at one that's longer" {
  expect route_on(strait, 1) == [at(0, 0)]
  expect route_on(strait, 2).last() == at(3, 0)
  expect route_on(strait, 3) == List.filled_by(8, x => at(x, 0))
}

test "the pod can't cross a shoal or land, or slip between their corners" {
  expect route_on("B : ~\n# . ~\n# # #", 5) == [at(0, 0)]
}

test "the pod goes out of its way for air" {
  map = """
    B o o o ~
    # # . # #
    # # # # #
    """
  detour = [at(0, 0), at(1, 0), at(2, 0), at(2, 1), at(2, 0), at(3, 0), at(4, 0)]
  expect route_on(map, 2) == detour
  expect route_on(map, 3).size == 5
}

test "nearness to the sea is measured around the land" {
  map = """
    . o B # ~
    o # # # o
    o o o o o
    # # # # #
    """
  expect route_on(map, 1).last() == at(0, 0)
}

// A plain model, which spreads out from each opening for one breath until it finds no more.
fn openings_in_reach(chart: Chart, breath: Size, start: Cell) -> Set<Cell> {
  var openings = Set.of([start])
  loop {
    var reach = copy openings
    for _ in 0..=breath {
      reach.extend(reach.keys().flat_map(cell => cell.neighbors()).filter(c => chart.is_deep(c)))
    }

    found = reach.filter(cell => chart.is_open(cell))
    if found.size == openings.size { return openings }
    openings = found
  }
}

test "the pod finds every opening that a plain model does" (seed: Int) {
  (chart, breath) = (random_chart(seed), seed.floor_mod(4))
  start = all_cells().first_where(cell => chart.is_open(cell)) else return
  ends = explore(chart, breath, start).map(trail => trail.end())
  expected = openings_in_reach(chart, breath, start)
  expect Set.of(ends.filter(cell => chart.is_open(cell))).same_as(expected)

  route = best_route(chart, breath, start)
  expect chart.sea.has(route[route.size - 1]) == expected.has_any(chart.sea)
}

// The cells one move away. The models below work this out for themselves.
fn beside(cell: Cell) -> List<Cell> {
  [(0, 1), (1, 0), (0, -1), (-1, 0)].filter_map(((dx, dy)) => cell_at(cell.x + dx, cell.y + dy))
}

// A plain model, which tries every move at once. It gives the fewest moves to each cell.
fn fewest_moves(chart: Chart, breath: Int, starts: [Cell]) -> Map<Cell, Int> {
  var fewest = Map<Cell, Int>(), seen = Set<(Cell, Int)>(), moves = 0
  var swimmers = starts.map(cell => (cell, 0))
  while not swimmers.is_empty() {
    var later = List<(Cell, Int)>()
    for (cell, dive) in swimmers {
      if chart.land.has(cell) or chart.shoals.has(cell) or dive > breath { continue }
      if not seen.add((cell, dive)) { continue }
      if not fewest.has(cell) { fewest[cell] = moves }
      later.extend(beside(cell).map(next => (next, if chart.ice.has(next) { dive + 1 } else { 0 })))
    }

    swimmers = later
    moves += 1
  }

  fewest
}

fn expect_best_route(chart: Chart, breath: Size, start: Cell) {
  if not chart.is_open(start) { panic("the pod starts in open water") }
  from_sea = fewest_moves(Chart { ..chart, ice: Set() }, 0, chart.sea.keys())
  from_pod = fewest_moves(chart, breath, [start])
  openings = from_pod.keys().filter(cell => not chart.ice.has(cell))
  best = openings.map(cell => (from_sea.get(cell) else 1000, from_pod[cell])).sorted()[0]
  route = best_route(chart, breath, start)
  expect (from_sea.get(route[route.size - 1]) else 1000, route.size - 1) == best
}

test "the pod takes the shortest way to the opening nearest the sea" (seed: Int, start: Cell) {
  var chart = random_chart(seed)
  chart.ice.swap_remove(start)
  if chart.is_open(start) { expect_best_route(chart, seed.floor_mod(5), start) }
}

test "the pod takes the best route on every level, from each hole that its plan makes" {
  for level in levels {
    var chart = copy level.chart
    for cells in level.plan {
      chart.ice.remove_all(Set.of(cells))
      for start in [level.start] + cells { expect_best_route(chart, level.breath, start) }
    }
  }
}

test "a pod that's walled off from the sea stays where it is" {
  expect route_on("B . o . # ~\n# # # # # #", 3) == [at(0, 0)]
}

test "the pod doesn't leave its opening for one that's no nearer the sea" {
  map = """
    . o o o ~
    o o o o ~
    B o o o ~
    # # # # #
    """
  expect route_on(map, 1) == [at(0, 2)]
}
