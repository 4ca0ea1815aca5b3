const map = """
  # # : ~
  o ^ ^ .
  """

fn at(x: Int, y: Int) -> Cell { cell_at(x, y) else panic("that's off the chart") }

test "a map is read by its symbols" {
  chart = Chart.from_map(map)
  expect chart.land.keys() == [at(0, 0), at(1, 0)]
  expect chart.ice.keys() == [at(0, 1), at(1, 1), at(2, 1)]
  expect chart.ridges.keys() == [at(1, 1), at(2, 1)]
  expect marked(map, "#:~o^.").filter(cell => chart.is_open(cell)) == [at(3, 0), at(3, 1)]
}

test "a seam is in the ice if it has ice on one side, and ice or land on the other" {
  chart = Chart.from_map(map)
  expect chart.is_in_ice(seam_between(at(0, 1), at(1, 1)))
  expect chart.is_in_ice(seam_between(at(0, 1), at(0, 0)))
  expect not chart.is_in_ice(seam_between(at(0, 0), at(1, 0)))
  expect not chart.is_in_ice(seam_between(at(2, 1), at(3, 1)))
}

test "the edge of a ridge isn't inside it" {
  chart = Chart.from_map(map)
  expect chart.is_in_ridge(seam_between(at(1, 1), at(2, 1)))
  expect not chart.is_in_ridge(seam_between(at(0, 1), at(1, 1)))
}
