// Which ice a tide carries off.
import ./chart { Chart }
import ./grid { Cell, Tide, seam_between }

spec fn stays(chart: Chart, slabs: Set<Cell>, cell: Cell) -> Bool {
  chart.land.has(cell) or (chart.ice.has(cell) and not slabs.has(cell))
}

// A fixed cell stops ice if it's anywhere in its path, or if they touch with no crack between them.
spec fn stops(chart: Chart, fixed: Cell, cell: Cell, tide: Tide) -> Bool {
  opaque

  cell.drifts_into(fixed, tide)
    or (cell.touches(fixed) and not chart.cracks.has(seam_between(cell, fixed)))
}

// Whether this ice could leave together, with nothing that stays behind to stop it.
pub spec fn can_leave(chart: Chart, slabs: Set<Cell>, tide: Tide) -> Bool {
  every cell in slabs {
    chart.ice.has(cell) and every fixed: Cell {
      if stops(chart, fixed, cell, tide) { not stays(chart, slabs, fixed) }
    }
  }
}

// Ice that can leave is cut from everything that stays, and has none of it in its path.
pub proof fn is_loose_and_clear(chart: Chart, slabs: Set<Cell>, tide: Tide) {
  require can_leave(chart, slabs, tide)
  claim every cell in slabs {
    every fixed: Cell {
      if chart.land.has(fixed) or (chart.ice.has(fixed) and not slabs.has(fixed)) {
        not cell.drifts_into(fixed, tide)
          and if cell.touches(fixed) { chart.cracks.has(seam_between(cell, fixed)) }
      }
    }
  }
}

fn is_held(chart: Chart, holders: Set<Cell>, cell: Cell, tide: Tide) -> Bool {
  claim result == any fixed in holders { stops(chart, fixed, cell, tide) }

  holders.any(fixed => cell.drifts_into(fixed, tide) or chart.are_joined(cell, fixed))
}

// Parts some ice into the cells that these holders stop, and the rest.
fn sort_out(
  chart: Chart,
  holders: Set<Cell>,
  ice: Set<Cell>,
  tide: Tide,
) -> (Set<Cell>, Set<Cell>) {
  claim every cell: Cell { ice.has(cell) == (result.0.has(cell) or result.1.has(cell)) }
  claim every cell in result.0 {
    any fixed in holders { stops(chart, fixed, cell, tide) }
  }

  claim every cell in result.1 {
    not result.0.has(cell) and every fixed in holders { not stops(chart, fixed, cell, tide) }
  }

  held = ice.filter(cell => is_held(chart, holders, cell, tide))
  rest = ice.filter(cell => not held.has(cell))
  (held, rest)
}

// Slabs that leave on one tide move together, so they're never in each other's way. But a loose
// slab that's stuck is as fixed as any other ice, and stops those behind it.
pub fn leaving(chart: Chart, tide: Tide) -> Set<Cell> {
  claim can_leave(chart, result, tide)
  claim every slabs: Set<Cell> {
    if can_leave(chart, slabs, tide) {
      every cell in slabs { result.has(cell) }
    }
  }

  // The land fixes the ice that it holds, that ice fixes more, and so on. What's left is free.
  var free = chart.ice, just_fixed = chart.land
  while not just_fixed.is_empty() {
    invariant every cell in free { chart.ice.has(cell) }
    invariant every fixed in just_fixed { stays(chart, free, fixed) }
    invariant every cell in free {
      every fixed: Cell {
        if stops(chart, fixed, cell, tide) and stays(chart, free, fixed) { just_fixed.has(fixed) }
      }
    }

    invariant every slabs: Set<Cell> {
      if can_leave(chart, slabs, tide) {
        every cell in slabs { free.has(cell) }
      }
    }

    (held, still_free) = sort_out(chart, just_fixed, free, tide)
    free = still_free
    just_fixed = held
  }

  free
}
