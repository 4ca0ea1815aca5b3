// A level is a chart, with the limits that make it a puzzle.
import ./chart { Chart, marked }
import ./grid { Cell, Corner, Seam, Tide, seam_along, seam_between }
import ./target { Target }

pub type Level {
  pub readonly name: Text,
  pub readonly story: Text,
  pub readonly chart: Chart,
  pub readonly start: Cell,
  pub readonly breath: Size,
  pub readonly budget: Size,            // How many seams the player may crack.
  pub readonly tides: List<Tide>,       // There's one for each turn, and then the freeze sets in.
  pub readonly plan: List<List<Cell>>,  // In the best way that's known, what leaves on each tide.
}
  claim @chart.is_open(@start)
  claim every cell in @chart.ice { not @chart.land.has(cell) }
  claim every turn in 1..@tides.size { @tides[turn] != @tides[turn - 1] }

// The map marks the pod with B, and the plan with the number of the tide that takes each cell,
// where a is 1 for a ridge. Each old crack is a list of the corners that it turns at.
pub fn Level.new(
  name: Str,
  story: Str,
  breath: Size,
  budget: Size,
  tides: [Tide],
  map: Str,
  old_cracks: [List<(Int, Int)>] = [],
) -> Level {
  var chart = Chart.from_map(map)
  for turns in old_cracks { chart.cracks.extend(seams_through(turns)) }
  start = marked(map, "B")[0]
  if not chart.is_open(start) { panic("the pod has to start in open water") }
  for turn in 1..tides.size {
    if tides[turn] == tides[turn - 1] { panic("the tide has to change on each turn") }
  }

  plan = List.filled_by(tides.size, turn => marked(map, plan_symbols[turn]))
  Level { name, story, chart, start, breath, budget, tides, plan }
}

// A level for a player's own chart. Its name and its best win can change during a game, so they're
// kept apart from it, and it has no name, story or plan of its own.
pub fn Level.from_chart(
  take chart: Chart,
  start: Cell,
  breath: Size,
  budget: Size,
  tides: [Tide],
) -> Level {
  require chart.is_open(start) and not chart.ice.has_any(chart.land)
  require every turn in 1..tides.size { tides[turn] != tides[turn - 1] }

  Level { name: "", story: "", chart, start, breath, budget, tides, plan: [] }
}

pub fn Level.with_budget(take self, budget: Size) -> Level { Level { ..self, budget } }

const plan_symbols: List<Text> = ["1a", "2b", "3c", "4d", "5e", "6f"]

pub fn seams_through(turns: [(Int, Int)]) -> List<Seam> {
  var seams = List<Seam>(), corner = Corner { x: turns[0].0, y: turns[0].1 }
  for (x, y) in turns {
    for next in corner.steps_to(Corner { x, y }) {
      seams.push(seam_along(corner, next) else panic("an old crack runs off the chart"))
      corner = next
    }
  }

  seams
}

// The seams that still have to be cracked to cut these cells loose.
pub fn cuts_to_free(chart: Chart, cells: [Cell]) -> List<Seam> {
  cells.filter(cell => chart.ice.has(cell)).flat_map(cell => {
    holders = cell.neighbors().filter(other => chart.is_solid(other) and not cells.has(other))
    holders.map(other => seam_between(cell, other)).filter(seam => not chart.cracks.has(seam))
  })
}

// The length of crack that the plan takes.
pub fn Level.par(self) -> Int {
  var chart = copy @chart, length = 0
  for cells in @plan {
    length += cuts_to_free(chart, cells).size
    chart.ice.remove_all(Set.of(cells))
  }

  length
}

pub fn Level.target(self) -> Target { Target { par: @par(), budget: @budget, plan: @plan } }
