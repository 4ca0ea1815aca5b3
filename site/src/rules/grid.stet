// The grid that every chart is drawn on. Its origin is in the northwest, and y grows to the south.
import json { Json }

pub const columns = 16
pub const rows = 12

pub type Column = Int where 0 <= it < columns
pub type Row = Int where 0 <= it < rows

// One square of ice, land or water.
pub data Cell { x: Column, y: Row }
pub Cell is Json

// A tide is named for the way that it carries things.
pub table Tide | dx: Int | dy: Int {
  north        | 0       | -1
  east         | 1       | 0
  south        | 0       | 1
  west         | -1      | 0
}

// The line between two cells, along which a crack can run. `first` is the one to the north or the
// west, so each seam can be written in just one way.
pub data Seam { first: Cell, second: Cell }
pub Seam is Json

pub fn cell_at(x: Int, y: Int) -> Cell? { Cell { x: try Column.of(x), y: try Row.of(y) } }

pub fn all_cells() -> List<Cell> {
  List.filled_by(columns * rows, i => Cell { x: i % columns, y: i / columns })
}

// Its place in `all_cells`.
pub fn Cell.number(self) -> Int { @y * columns + @x }

// Cells that only meet at a corner don't touch.
pub fn Cell.touches(self, other: Cell) -> Bool {
  claim result
    == ((@x == other.x and (@y == other.y + 1 or other.y == @y + 1))
      or (@y == other.y and (@x == other.x + 1 or other.x == @x + 1)))

  (@x - other.x).abs() + (@y - other.y).abs() == 1
}

pub fn Cell.next(self, tide: Tide) -> Cell? { cell_at(@x + tide.dx, @y + tide.dy) }

pub fn Cell.neighbors(self) -> List<Cell> {
  claim every other: Cell { result.has(other) == @touches(other) }

  Tide.all.filter_map(tide => @next(tide))
}

// Whether something that drifts from this cell to the chart's edge would run into `other`.
pub fn Cell.drifts_into(self, other: Cell, tide: Tide) -> Bool {
  claim result == any steps in 1..columns {
    other.x == @x + steps * tide.dx and other.y == @y + steps * tide.dy
  }

  match tide {
    :north => other.x == @x and other.y < @y
    :east => other.y == @y and other.x > @x
    :south => other.x == @x and other.y > @y
    :west => other.y == @y and other.x < @x
  }
}

pub fn seam_between(a: Cell, b: Cell) -> Seam {
  claim result == Seam { first: a, second: b } or result == Seam { first: b, second: a }
  claim if a.touches(b) {
    result.first.x <= result.second.x and result.first.y <= result.second.y
  }

  if a.x + a.y < b.x + b.y { Seam { first: a, second: b } } else { Seam { first: b, second: a } }
}

// The seams are numbered too: first those that run north and south, and then the rest.
const upright_seams = (columns - 1) * rows
pub const seam_count = upright_seams + columns * (rows - 1)
pub type SeamNumber = Int where 0 <= it < seam_count

pub fn numbered_seam(number: SeamNumber) -> Seam {
  claim result.first.next(:east) == result.second or result.first.next(:south) == result.second

  if number < upright_seams {
    (x, y) = (number % (columns - 1), number / (columns - 1))
    return Seam { first: Cell { x, y }, second: Cell { x: x + 1, y } }
  }

  (x, y) = ((number - upright_seams) % columns, (number - upright_seams) / columns)
  Seam { first: Cell { x, y }, second: Cell { x, y: y + 1 } }
}

pub fn Seam.number(self) -> SeamNumber {
  require @first.next(:east) == @second or @first.next(:south) == @second
  claim numbered_seam(result) == self

  if @first.y == @second.y { @first.number() - @first.y } else { upright_seams + @first.number() }
}

// A point where cells meet. It's the northwest corner of the cell that has the same numbers.
pub data Corner { x: Int, y: Int }

// The seam that joins two corners, if they're next to each other and not along the chart's edge.
pub fn seam_along(from: Corner, to: Corner) -> Seam? {
  claim if result is some(seam) {
    seam.first.touches(seam.second)
      and seam == seam_between(seam.first, seam.second)
      and (seam.ends() == (from, to) or seam.ends() == (to, from))
  }

  if (from.x - to.x).abs() + (from.y - to.y).abs() != 1 { return none }
  (x, y) = (min(from.x, to.x), min(from.y, to.y))
  first = if from.x == to.x { cell_at(x - 1, y) } else { cell_at(x, y - 1) }
  Seam { first: try first, second: try cell_at(x, y) }
}

pub fn Seam.ends(self) -> (Corner, Corner) {
  (Corner { x: @second.x, y: @second.y }, Corner { x: @first.x + 1, y: @first.y + 1 })
}

// The corners on the way to `target`, a seam at a time, keeping close to a straight line.
pub fn Corner.steps_to(self, target: Corner) -> List<Corner> {
  (across, down) = ((target.x - @x).abs(), (target.y - @y).abs())
  var steps = List<Corner>(), corner = self
  while corner != target {
    (gone_across, gone_down) = ((corner.x - @x).abs(), (corner.y - @y).abs())
    if (2 * gone_across + 1) * down < (2 * gone_down + 1) * across {
      corner.x += (target.x - @x).clamp(-1, 1)
    } else {
      corner.y += (target.y - @y).clamp(-1, 1)
    }

    steps.push(corner)
  }

  steps
}
