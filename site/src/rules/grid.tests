test "a cell has four neighbors, or fewer at the chart's edge" {
  expect Cell { x: 3, y: 4 }.neighbors().size == 4
  expect Cell { x: 0, y: 0 }.neighbors() == [Cell { x: 1, y: 0 }, Cell { x: 0, y: 1 }]
  expect Cell { x: 15, y: 11 }.neighbors() == [Cell { x: 15, y: 10 }, Cell { x: 14, y: 11 }]
}

test "a cell's neighbors are the cells that it touches" (cell: Cell) {
  expect all_cells().all(other => cell.neighbors().has(other) == cell.touches(other))
}

test "a line from north to south parts the cells to its west and east" {
  seam = Seam { first: Cell { x: 2, y: 4 }, second: Cell { x: 3, y: 4 } }
  expect seam_along(Corner { x: 3, y: 4 }, Corner { x: 3, y: 5 }) == seam
}

test "there's no seam along the chart's edge, or across a cell" {
  expect seam_along(Corner { x: 0, y: 0 }, Corner { x: 1, y: 0 }) is none
  expect seam_along(Corner { x: 16, y: 3 }, Corner { x: 16, y: 4 }) is none
  expect seam_along(Corner { x: 3, y: 3 }, Corner { x: 4, y: 4 }) is none
}

test "a seam is the same from either side, and from either end" (cell: Cell) {
  for other in cell.neighbors() {
    seam = seam_between(cell, other)
    (from, to) = seam.ends()
    expect seam_between(other, cell) == seam
    expect seam_along(from, to) == seam and seam_along(to, from) == seam
  }
}

test "the steps between two corners are joined up, and as few as can be" (a: Cell, b: Cell) {
  (from, to) = (Corner { x: a.x, y: a.y }, Corner { x: b.x, y: b.y })
  path = [from] + from.steps_to(to)
  expect path.last() == to and path.size == 1 + (a.x - b.x).abs() + (a.y - b.y).abs()
  for i in 1..path.size {
    expect (path[i].x - path[i - 1].x).abs() + (path[i].y - path[i - 1].y).abs() == 1
  }
}

test "each cell and each seam has a number of its own" {
  for number, cell in all_cells() { expect cell.number() == number }
  for number in 0..seam_count { expect numbered_seam(number).number() == number }
  expect all_cells().sum(cell => cell.neighbors().size) == 2 * seam_count
}
