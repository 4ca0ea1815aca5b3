import ./chart { marked }
import ./helpers { at, cracked, random_chart }

const notch = """
  # o 1 1 o #
  # o o o o #
  # # # # # #
  """

test "a slab leaves only on a tide that has a clear path for it" {
  chart = cracked(notch)
  expect leaving(chart, :north).keys() == marked(notch, "1")
  for tide in [Tide.east, Tide.south, Tide.west] { expect leaving(chart, tide).is_empty() }
}

test "one seam that's left whole holds a slab" {
  var chart = cracked(notch)
  chart.cracks.swap_remove(seam_between(at(2, 0), at(2, 1)))
  expect leaving(chart, :north).is_empty()
}

test "ice is frozen to the shore" {
  expect leaving(cracked("# o"), :east).is_empty()
  expect leaving(cracked("# 1"), :east).keys() == [at(1, 0)]
}

test "a slab that's wider at the back is caught" {
  dovetail = """
    # o 1 o #
    # 1 1 1 #
    """
  expect leaving(cracked(dovetail), :north).is_empty()
}

test "land stops a slab from across the chart, and a shoal doesn't" {
  expect leaving(cracked("# 1 . . . . . . . . . . . . . #"), :east).is_empty()
  expect leaving(cracked("# 1 . . . . . . . . . . . . . :"), :east).size == 1
}

test "slabs in a line leave together, unless the one in front is stuck" {
  expect leaving(cracked("# 1 2 . 3"), :east).size == 3
  stuck = """
    # 1 2 . .
    # # 2 . #
    """
  expect leaving(cracked(stuck), :east).is_empty()
}

// A plain model, which slides all the ice a step at a time and drops whatever snags.
fn leaving_by_trial(chart: Chart, tide: Tide) -> Set<Cell> {
  var moving = chart.ice
  loop {
    rest = moving.filter(cell => not snags(chart, moving, cell, tide))
    if rest.size == moving.size { return moving }
    moving = rest
  }
}

fn snags(chart: Chart, moving: Set<Cell>, cell: Cell, tide: Tide) -> Bool {
  for other in cell.neighbors() {
    is_cracked = chart.cracks.has(seam_between(cell, other))
    if chart.is_solid(other) and not moving.has(other) and not is_cracked { return true }
  }

  var place = cell
  while place.next(tide) is some(next) {
    if chart.is_solid(next) and not moving.has(next) { return true }
    place = next
  }

  false
}

test "the ice that leaves is what a step-by-step model says" (seed: Int, tide: Tide) {
  chart = random_chart(seed)
  expect leaving(chart, tide).same_as(leaving_by_trial(chart, tide))
}
