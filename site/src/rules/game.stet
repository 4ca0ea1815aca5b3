// How a level stands now. Other files can only change a Game through the functions here, and each
// of those has to keep the claims on its type.
import ./chart { Chart }
import ./drift { can_leave, is_loose_and_clear, leaving }
import ./grid { Cell, Seam, Tide, seam_between }
import ./level { Level }
import ./route { best_route, has_way_out, is_best, is_safe }

pub type Game {
  pub readonly level: Level,
  pub readonly chart: Chart,  // The level's chart, as it is now.
  pub readonly carried_off: Set<Cell>,
  pub readonly drawn: Set<Seam>,  // The player's cracks, including those whose ice has gone.
  pub readonly turn: Size,
  pub readonly pod: Cell,
}
  claim @turn <= @level.tides.size
  // No ice is made or lost: each cell that the level began with is either here or carried off.
  claim @chart.ice.size + @carried_off.size == @level.chart.ice.size
  claim every cell: Cell {
    @level.chart.ice.has(cell) == (@chart.ice.has(cell) or @carried_off.has(cell))
      and not (@chart.ice.has(cell) and @carried_off.has(cell))
  }
  // All the ice that has gone was cut from all that's left, and one of the tides so far had a clear
  // path for it.
  claim every gone in @carried_off {
    every solid: Cell {
      if @chart.is_solid(solid) and gone.touches(solid) {
        @chart.cracks.has(seam_between(gone, solid))
      }
    }
  }
  claim had_clear_paths(@chart, @carried_off, @level.tides, @turn)
  // Every new crack has been paid for, out of the level's budget.
  claim every seam: Seam {
    @chart.cracks.has(seam) == (@level.chart.cracks.has(seam) or @drawn.has(seam))
  }
  claim every seam in @drawn { not @level.chart.cracks.has(seam) }
  claim @drawn.size <= @level.budget
  claim every seam in @drawn {
    not (@chart.ridges.has(seam.first) and @chart.ridges.has(seam.second))
  }
  // The coast never changes, and the pod always has air.
  claim identical(@chart, Chart { ..@level.chart, ice: @chart.ice, cracks: @chart.cracks })
  claim @chart.is_open(@pod)
  // Nothing swaps the level, or brings back ice that has gone.
  claim every method {
    identical(@level, old @level) and @carried_off.has_all(old @carried_off)
  }
  // Only the tide moves the ice, the pod or the turn, so its claims cover all that they ever do.
  claim every method except [run_tide] {
    identical(@chart.ice, old @chart.ice) and @pod == old @pod and @turn == old @turn
  }

spec fn had_clear_paths(chart: Chart, gone: Set<Cell>, tides: [Tide], turns: Int) -> Bool {
  opaque

  turns <= tides.size and every cell in gone {
    any turn in 0..turns { has_clear_path(chart, cell, tides[turn]) }
  }
}

// A path that was clear stays clear, since nothing solid is ever added.
proof fn paths_stay_clear(
  was: Chart,
  now: Chart,
  was_gone: Set<Cell>,
  gone: Set<Cell>,
  tides: [Tide],
  turn: Size,
) {
  require turn < tides.size and had_clear_paths(was, was_gone, tides, turn)
  require every cell: Cell {
    if now.is_solid(cell) { was.is_solid(cell) }
  }

  require every cell in gone { was_gone.has(cell) or has_clear_path(now, cell, tides[turn]) }
  claim had_clear_paths(now, gone, tides, turn + 1)
}

spec fn has_clear_path(chart: Chart, cell: Cell, tide: Tide) -> Bool {
  every solid: Cell {
    if chart.is_solid(solid) { not cell.drifts_into(solid, tide) }
  }
}

pub type Outcome = playing | escaped | frozen_in

// Why a seam can't be cracked.
pub type Refusal = game_over | no_ice | already_cracked | ridge | out_of_crack

// What happened on one turn.
pub data Passage { tide: Tide, slabs: Set<Cell>, route: List<Cell> }

pub fn Game.new(level: Level) -> Game {
  claim identical(result.level, level) and identical(result.chart, level.chart)
  claim result.turn == 0 and result.pod == level.start

  Game { level, chart: level.chart, carried_off: Set(), drawn: Set(), turn: 0, pod: level.start }
}

pub fn Game.outcome(self) -> Outcome {
  if @chart.sea.has(@pod) {
    :escaped
  } else if @turn < @level.tides.size {
    :playing
  } else {
    :frozen_in
  }
}

// The tide that runs next, unless the game is over.
pub fn Game.tide(self) -> Tide? {
  if @outcome() == :playing { @level.tides[@turn] } else { none }
}

pub fn Game.crack_left(self) -> Int { @level.budget - @drawn.size }

pub fn Game.is_untouched(self) -> Bool { @turn == 0 and @drawn.is_empty() }
pub fn Game.is_in_progress(self) -> Bool { @outcome() == :playing and not @is_untouched() }

// A player who still has a tide and some crack may cut any whole seam of the ice, outside a ridge.
spec fn is_fair_crack(game: Game, seam: Seam) -> Bool {
  (chart, sides) = (game.chart, [seam.first, seam.second])
  not chart.sea.has(game.pod)
    and game.turn < game.level.tides.size
    and game.drawn.size < game.level.budget
    and not chart.cracks.has(seam)
    and every side in sides { chart.ice.has(side) or chart.land.has(side) }
    and any side in sides { chart.ice.has(side) }
    and any side in sides { not chart.ridges.has(side) }
}

pub fn Game.refusal(self, seam: Seam) -> Refusal? {
  claim (result is none) == is_fair_crack(self, seam)

  if @outcome() != :playing { return :game_over }
  if not @chart.is_in_ice(seam) { return :no_ice }
  if @chart.cracks.has(seam) { return :already_cracked }
  if @chart.is_in_ridge(seam) { return :ridge }
  if @drawn.size == @level.budget { return :out_of_crack }
  none
}

pub fn Game.crack(edit self, seam: Seam) {
  claim fails == (old @refusal(seam) is not none)
  claim if fails { identical(self, old self) } else { @chart.cracks.has(seam) }
  claim if succeeds { @crack_left() == old @crack_left() - 1 }
  claim every other: Seam {
    other == seam or @drawn.has(other) == (old @drawn).has(other)
  }

  if @refusal(seam) is some(refusal) { fail refusal }
  @drawn.add(seam)
  @chart.cracks.add(seam)
}

// A crack that has let a slab go is spent. Any other can be taken back.
pub fn Game.can_mend(self, seam: Seam) -> Bool {
  @outcome() == :playing and @drawn.has(seam) and @chart.is_in_ice(seam)
}

pub fn Game.mend(edit self, seam: Seam) {
  claim if old @can_mend(seam) {
    not @chart.cracks.has(seam) and @crack_left() == old @crack_left() + 1
  } else {
    identical(self, old self)
  }

  claim every other: Seam {
    other == seam or @drawn.has(other) == (old @drawn).has(other)
  }

  // A crack that has let ice go is never paid back.
  claim if @carried_off.has(seam.first) or @carried_off.has(seam.second) {
    identical(self, old self)
  }

  if not @can_mend(seam) { return }
  @drawn.swap_remove(seam)
  @chart.cracks.swap_remove(seam)
}

// The tide takes what it can, and then the pod swims as near to the sea as it can.
pub fn Game.run_tide(edit self) -> Passage? {
  claim (result is none) == (old @outcome() != :playing)
  claim if result is some(passage) {
    passage.tide == @level.tides[old @turn]
      and @turn == old @turn + 1
      and can_leave(old @chart, passage.slabs, passage.tide)
      and every cell in old @chart.ice { @chart.ice.has(cell) != passage.slabs.has(cell) }
      and is_safe(@chart, @level.breath, passage.route)
      and passage.route.first() == old @pod
      and passage.route.last() == @pod
  } else {
    identical(self, old self)
  }

  // The pod gets as near to the sea as it can, and is never left in the ice if there's a way out.
  claim if result is some(passage) {
    is_best(@chart, @level.breath, passage.route)
      and if has_way_out(@chart, @level.breath, old @pod) { @outcome() == :escaped }
  }

  // The tide neither makes a crack nor pays one back.
  claim identical(@drawn, old @drawn) and identical(@chart.cracks, old @chart.cracks)

  // The tide leaves nothing behind that it could have taken.
  claim if result is some(passage) {
    every slabs: Set<Cell> {
      if can_leave(old @chart, slabs, passage.tide) {
        every cell in slabs { passage.slabs.has(cell) }
      }
    }
  }

  // No ice goes through anything that's still there afterward.
  claim if result is some(passage) {
    every gone in old @chart.ice {
      every solid: Cell {
        if not @chart.ice.has(gone) and @chart.is_solid(solid) {
          not gone.drifts_into(solid, passage.tide)
        }
      }
    }
  }

  tide = try @tide()
  slabs = leaving(@chart, tide)
  proof is_loose_and_clear(@chart, slabs, tide)
  move_cells(slabs, edit @chart.ice, edit @carried_off)
  proof paths_stay_clear(old @chart, @chart, old @carried_off, @carried_off, @level.tides, @turn)
  route = best_route(@chart, @level.breath, @pod)
  @pod = route[route.size - 1]
  @turn += 1
  Passage { tide, slabs, route }
}

fn move_cells(cells: Set<Cell>, edit from: Set<Cell>, edit to: Set<Cell>) {
  proved require every cell in cells { from.has(cell) and not to.has(cell) }
  claim from.size + to.size == old from.size + old to.size
  claim every cell: Cell {
    from.has(cell) == ((old from).has(cell) and not cells.has(cell))
  }

  claim every cell: Cell { to.has(cell) == ((old to).has(cell) or cells.has(cell)) }

  for cell in cells {
    invariant every other in cells {
      if _rest.has(other) { from.has(other) and not to.has(other) }
    }

    invariant from.size + to.size == old from.size + old to.size

    from.swap_remove(cell)
    to.add(cell)
  }
}
