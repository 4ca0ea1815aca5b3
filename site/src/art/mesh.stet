// The grid as it's drawn. Its corners are nudged and its seams are ragged, so that it looks like
// ice and rock. Every shape is cut from the same mesh, so a slab fits the hole that it leaves.
import browser
import ../rules/chart { Chart }
import ../rules/grid { Cell, Corner, Seam, cell_at, columns, rows, seam_between }
import ./point { Point, center, jitter }

pub type Mesh { corners: Map<Corner, Point> }

pub fn Mesh.new(chart: Chart) -> Mesh {
  var corners = Map<Corner, Point>()
  for y in 0..=rows {
    for x in 0..=columns { corners[Corner { x, y }] = place(chart, x, y) }
  }

  Mesh { corners }
}

fn place(chart: Chart, x: Int, y: Int) -> Point {
  exact = Point { x: F64(x), y: F64(y) }
  around = [(x - 1, y - 1), (x, y - 1), (x - 1, y), (x, y)].filter_map(((a, b)) => cell_at(a, b))

  // The corners on the chart's edge are pushed out of sight, so that no outline shows there.
  if around.size < 4 {
    return exact + (exact - center(around[0]).toward(center(around[around.size - 1]), 0.5)) * 0.6
  }

  // Where the coast or the ice turns a corner, that corner is worn down.
  worn = odd_one_out(around, chart.land) else odd_one_out(around, chart.ice)
  exact.toward(worn.map(cell => center(cell)) else exact, 0.26) + jitter(x, y, 1, 0.045)
}

fn odd_one_out(four: [Cell], cells: Set<Cell>) -> Cell? {
  four.first_where(cell => four.count(other => cells.has(other) == cells.has(cell)) == 1)
}

pub fn Mesh.at(self, corner: Corner) -> Point { @corners[corner] }

// The ragged line between two corners that are next to each other. It's the same from either end.
pub fn Mesh.line(self, from: Corner, to: Corner) -> List<Point> {
  if from.x + from.y > to.x + to.y { return @line(to, from).reversed() }
  (start, end) = (@at(from), @at(to))
  kinks = [1, 2, 3].map(i => {
    start.toward(end, F64(i) / 4.0) + jitter(from.x + to.x, from.y + to.y, i, 0.04)
  })

  [start] + kinks + [end]
}

fn corners_of(cell: Cell) -> List<Corner> {
  [(0, 0), (1, 0), (1, 1), (0, 1)].map(((dx, dy)) => Corner { x: cell.x + dx, y: cell.y + dy })
}

// The area that these cells cover, to fill or to clip by.
pub fn Mesh.area(self, cells: Set<Cell>) -> Path2D {
  path = Path2D()
  for cell in cells {
    corners = corners_of(cell)
    add_line(path, [0, 1, 2, 3].flat_map(i => @line(corners[i], corners[(i + 1) % 4])))
  }

  path
}

pub fn Mesh.lines(self, seams: [Seam]) -> Path2D {
  path = Path2D()
  for seam in seams {
    (from, to) = seam.ends()
    add_line(path, @line(from, to))
  }

  path
}

pub fn Mesh.outline(self, cells: Set<Cell>) -> Path2D {
  @lines(cells.keys().flat_map(cell => {
    cell.neighbors().filter(other => not cells.has(other)).map(other => seam_between(cell, other))
  }))
}

pub fn add_line(path: Path2D, points: [Point]) {
  for i, point in points {
    if i == 0 { path.move_to(point.x, point.y) } else { path.line_to(point.x, point.y) }
  }
}
