// A chart is a stretch of coast and the ice that lies on it.
import ./grid { Cell, Seam, cell_at, seam_between }

// Any cell that's in none of these sets is open water.
pub data Chart {
  land: Set<Cell> = Set(),
  shoals: Set<Cell> = Set(),  // Ice floats over a shoal, but a whale can't cross one.
  sea: Set<Cell> = Set(),     // This is where the pod is going.
  ice: Set<Cell> = Set(),
  ridges: Set<Cell> = Set(),  // This ice is too thick to cut through.
  cracks: Set<Seam> = Set(),
}

pub fn Chart.is_solid(self, cell: Cell) -> Bool { @ice.has(cell) or @land.has(cell) }

pub fn Chart.is_deep(self, cell: Cell) -> Bool { not @land.has(cell) and not @shoals.has(cell) }

// Whether a whale can come up to breathe here.
pub fn Chart.is_open(self, cell: Cell) -> Bool {
  claim result == not (@ice.has(cell) or @land.has(cell) or @shoals.has(cell))

  @is_deep(cell) and not @ice.has(cell)
}

// Whether a seam runs through the ice, or between the ice and the shore.
pub fn Chart.is_in_ice(self, seam: Seam) -> Bool {
  @is_solid(seam.first)
    and @is_solid(seam.second)
    and (@ice.has(seam.first) or @ice.has(seam.second))
}

pub fn Chart.is_in_ridge(self, seam: Seam) -> Bool {
  @ridges.has(seam.first) and @ridges.has(seam.second)
}

// Whether two solid cells are frozen to each other.
pub fn Chart.are_joined(self, a: Cell, b: Cell) -> Bool {
  a.touches(b) and not @cracks.has(seam_between(a, b))
}

spec fn symbol_at(map: Str, cell: Cell) -> u8? {
  (try map.lines().get(cell.y)).bytes.get(2 * cell.x)
}

// Returns the cells of a map that hold any of these symbols. A map has a line for each row, with a
// space between its symbols so that it looks square.
pub fn marked(map: Str, symbols: Str) -> List<Cell> {
  claim every cell in result { symbol_at(map, cell) is some(symbol) and symbols.has(symbol) }

  var cells = List<Cell>()
  for y, line in map.lines() {
    for at in 0..line.size by 2 {
      if symbols.has(line[at]) {
        cells.push(cell_at(at / 2, y) else panic("the map is too large"))
      }
    }
  }

  cells
}

// In a map, # is land, : is a shoal, ~ is the sea, o is ice and ^ is a ridge. Ice may also be
// marked by a digit, and a ridge by a letter from a to f. Anything else is open water.
pub fn Chart.from_map(map: Str) -> Chart {
  claim every cell in result.ice { not result.land.has(cell) }

  Chart {
    land: Set.of(marked(map, "#")),
    shoals: Set.of(marked(map, ":")),
    sea: Set.of(marked(map, "~")),
    ice: Set.of(marked(map, "o123456^abcdef")),
    ridges: Set.of(marked(map, "^abcdef")),
  }
}
