// Charts for the tests of the rules.
import random
import ./attempt { Move }
import ./chart { Chart, marked }
import ./game { Game }
import ./grid { Cell, Seam, Tide, all_cells, cell_at, seam_between }
import ./hint { hint_for }
import ./level { Level, cuts_to_free, seams_through }
import ./levels { levels }
import ./win { Win }

pub fn at(x: Int, y: Int) -> Cell { cell_at(x, y) else panic("that's off the chart") }

// Every seam around these cells.
pub fn seams_around(cells: [Cell]) -> List<Seam> {
  cells.flat_map(cell => {
    cell.neighbors().filter(other => not cells.has(other)).map(other => seam_between(cell, other))
  })
}

// The chart of a map, with a crack all around the ice that each digit marks.
pub fn cracked(map: Str) -> Chart {
  var chart = Chart.from_map(map)
  for digit in ["1", "2", "3"] { chart.cracks.extend(seams_around(marked(map, digit))) }
  chart
}

// A jumble of land, shoals, ice and cracks, whose mix changes with the seed.
pub fn random_chart(seed: Int) -> Chart {
  var rng = random.new(seed), chart = Chart {}
  (icy, broken) = (0.3 + 0.65 * rng.float(), 0.4 + 0.6 * rng.float())
  for cell in all_cells() {
    if cell.x == 15 {
      chart.sea.add(cell)
    } else if rng.chance(0.06) {
      chart.land.add(cell)
    } else if rng.chance(0.06) {
      chart.shoals.add(cell)
    } else if rng.chance(icy) {
      chart.ice.add(cell)
    }

    for seam in seams_around([cell]) {
      if seam.first == cell and rng.chance(broken) { chart.cracks.add(seam) }
    }
  }

  chart
}

// The pod needs the ice marked 1 to go north. Par is 3, and an old crack runs beside the ridge.
pub fn cove(budget: Size = 7) -> Level {
  map = """
    # # : : : : : # ~
    # B o o 1 o o ~ ~
    # # o o o ^ ^ # ~
    # # # # # # # # ~
    """
  tides = [Tide.north, Tide.east, Tide.north]
  Level("Cove", "", breath: 2, budget: budget, tides: tides, map: map, old_cracks: [
    [(5, 3), (5, 2), (6, 2)],
  ])
}

// A level on a jumble of land, shoals and ice, with crack to spare.
fn random_level(seed: Int) -> Level {
  var rng = random.new(seed), map = ""
  for cell in all_cells() {
    inland = Char("#:...ooooooooooo"[rng.below(16)])
    map.add(if cell.x == 15 { "~\n" } else if cell == at(1, 6) { "B " } else { "{inland} " })
  }

  tides = [Tide.north, Tide.east, Tide.south, Tide.west, Tide.east, Tide.north]
  Level("Jumble", "", breath: 1 + rng.below(3), budget: 400, tides: tides, map: map)
}

// A careless player's game, as it stands just before each tide. Half of the seeds play a real
// level, where they mostly keep to its plan.
pub fn random_turns(seed: Int) -> List<Game> {
  var rng = random.new(seed), turns = List<Game>()
  var game = Game(if rng.chance(0.5) { levels[rng.below(levels.size)] } else { random_level(seed) })
  while game.outcome() == :playing {
    if rng.chance(0.85) { cut_loose(edit game, copy game.level.plan[game.turn]) }
    for _ in 0..rng.below(2 + game.level.budget / 40) {
      (x, y, width, height) = (rng.below(16), rng.below(12), 1 + rng.below(5), 1 + rng.below(5))
      cut_loose(
        edit game,
        all_cells().filter(cell => x <= cell.x < x + width and y <= cell.y < y + height),
      )
    }

    turns.push(game)
    _ = game.run_tide()
  }

  turns
}

// Cracks all around these cells, as far as that's allowed.
pub fn cut_loose(edit game: Game, cells: [Cell]) {
  for seam in cuts_to_free(game.chart, cells) {
    if game.refusal(seam) is none {
      game.crack(seam) catch _ { panic("that crack was allowed") }
    }
  }
}

// A legal move, which is often the next part of the plan.
pub fn random_move(edit rng: random.Rng, game: Game, plan: [List<Cell>]) -> Move {
  if game.outcome() != :playing or (rng.chance(0.05) and not game.is_untouched()) {
    return :start_over
  }

  mendable = game.drawn.keys().filter(seam => game.can_mend(seam))
  if rng.chance(0.25) and not mendable.is_empty() {
    return :mend(mendable[rng.below(mendable.size)])
  }

  stray: List<Cell> = [at(rng.below(16), rng.below(12))]
  cuts = cuts_to_free(game.chart, if rng.chance(0.7) { plan[game.turn] } else { stray })
  var seams = cuts.filter(seam => game.refusal(seam) is none)
  seams.truncate(game.crack_left())
  if seams.is_empty() { :tide } else { :crack(seams) }
}

// A drag through some corners before each tide.
pub fn win_by(drags: [List<(Int, Int)>]) -> Win {
  Win { cuts: drags.map(corners => Set.of(seams_through(corners)).map(seam => seam.number())) }
}

// The corners of drags that win the first level on its first tide.
pub const first_notch: List<(Int, Int)> = [(7, 4), (7, 5), (8, 5), (8, 4)]  // A length of 3.
pub const wide_notch: List<(Int, Int)> = [(7, 4), (7, 5), (9, 5), (9, 4)]   // A length of 4.
pub const wider_notch: List<(Int, Int)> = [(6, 4), (6, 5), (9, 5), (9, 4)]  // A length of 5.
pub const deep_notch: List<(Int, Int)> = [(6, 4), (6, 6), (8, 6), (8, 4)]   // A length of 6.

pub const notch_win = win_by([first_notch])
pub const wide_win = win_by([wide_notch])
pub const deep_win = win_by([deep_notch])

// Follows the hints from here, expects them to win, and returns all the crack that was used.
pub fn length_by_hints(take game: Game, plan: [List<Cell>]) -> Int {
  while hint_for(game, plan) is some(hint) {
    match hint {
      :cut(seams) => game.crack(seams[0])
      :run_tide => _ = game.run_tide()
      :off_course => panic("the hints led astray")
    }
  }

  expect game.outcome() == :escaped
  game.drawn.size
}
