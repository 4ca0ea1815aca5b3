import ./chart { marked }
import ./grid { all_cells }
import ./helpers { at, random_chart }

fn route_on(map: Str, breath: Size) -> List<Cell> {
  (chart, start) = (Chart.from_map(map), marked(map, "B")[0])
  if not chart.is_open(start) { panic("the pod starts in open water") }
  best_route(chart, breath, start)
}

const strait = """
  B o o . o o o ~ ~
  # # # # # # # # #
  """

test "the pod crosses a gap of exactly one breath, and waits at one that's longer" {
  expect route_on(strait, 1) == [at(0, 0)]
  expect route_on(strait, 2).last() == at(3, 0)
  expect route_on(strait, 3) == List.filled_by(8, x => at(x, 0))
}

test "the pod can't cross a shoal or land, or slip between their corners" {
  expect route_on("B : ~\n# . ~\n# # #", 5) == [at(0, 0)]
}

test "the pod goes out of its way for air" {
  map = """
    B o o o ~
    # # . # #
    # # # # #
    """
  detour = [at(0, 0), at(1, 0), at(2, 0), at(2, 1), at(2, 0), at(3, 0), at(4, 0)]
  expect route_on(map, 2) == detour
  expect route_on(map, 3).size == 5
}

test "nearness to the sea is measured around the land" {
  map = """
    . o B # ~
    o # # # o
    o o o o o
    # # # # #
    """
  expect route_on(map, 1).last() == at(0, 0)
}

// A plain model, which spreads out from each opening for one breath until it finds no more.
fn openings_in_reach(chart: Chart, breath: Size, start: Cell) -> Set<Cell> {
  var openings = Set.of([start])
  loop {
    var reach = copy openings
    for _ in 0..=breath {
      reach.extend(reach.keys().flat_map(cell => cell.neighbors()).filter(c => chart.is_deep(c)))
    }

    found = reach.filter(cell => chart.is_open(cell))
    if found.size == openings.size { return openings }
    openings = found
  }
}

test "the pod finds every opening that a plain model does" (seed: Int) {
  (chart, breath) = (random_chart(seed), seed.floor_mod(4))
  start = all_cells().first_where(cell => chart.is_open(cell)) else return
  ends = explore(chart, breath, start).map(trail => trail.end())
  expected = openings_in_reach(chart, breath, start)
  expect Set.of(ends.filter(cell => chart.is_open(cell))).same_as(expected)

  route = best_route(chart, breath, start)
  expect chart.sea.has(route[route.size - 1]) == expected.has_any(chart.sea)
}
