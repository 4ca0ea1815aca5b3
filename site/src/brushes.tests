import ./rules/grid { Cell, all_cells, seam_between }
import ./rules/helpers { at }
import ./rules/levels { levels }

const first = Design.of(levels[0])

fn swept(design: Design, brush: Brush, path: [(F64, F64)]) -> Design {
  places = path.map(((x, y)) => Point { x, y })
  var sweep = Sweep(design, brush, places[0])
  for place in places[1..] { sweep.move_to(place) }
  sweep.release(places[places.size - 1])
  sweep.design
}

fn changed_cells(design: Design) -> List<Cell> {
  all_cells().filter(cell => design.ground(cell) != first.ground(cell))
}

test "a quick stroke paints every cell that it passes over" {
  design = swept(first, :ridge, [(4.5, 6.5), (7.1, 6.9), (7.1, 7.2)])
  expect changed_cells(design) == [at(4, 6), at(5, 6), at(6, 6), at(7, 6), at(7, 7)]
  expect design.ground(at(7, 7)) == :ridge and design.pod == first.pod
}

test "a stroke paints nothing while it's off the chart" {
  design = swept(first, :ice, [(1.5, 0.5), (1.5, -0.5), (-0.5, -0.5), (-0.5, 2.5), (0.5, 2.5)])
  expect changed_cells(design) == [at(1, 0), at(0, 2)]
}

test "the pod follows its brush, and paints nothing" {
  design = swept(first, :pod, [(1.5, 5.5), (5.5, 5.5)])
  expect design.pod == at(5, 5) and changed_cells(design) == []
}

test "old cracks are drawn and erased by a drag or a tap, but not in the water" {
  (upper, lower) = (seam_between(at(6, 4), at(7, 4)), seam_between(at(7, 4), at(7, 5)))
  drawn = swept(first, :crack, [(7.0, 3.0), (7.0, 5.0), (8.0, 5.0)])
  expect drawn.chart().cracks == Set.of([upper, lower]) and changed_cells(drawn) == []
  expect swept(drawn, :crack, [(7.0, 4.5)]) == drawn
  expect swept(drawn, :crack, [(2.0, 5.0), (2.0, 6.0)]) == drawn
  expect swept(drawn, :eraser, [(7.1, 4.5)]) == swept(first, :crack, [(7.5, 4.9)])
  expect swept(drawn, :eraser, [(9.0, 5.0), (7.0, 5.0)]).chart().cracks == Set.of([upper])
}
