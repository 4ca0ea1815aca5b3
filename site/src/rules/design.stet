// A map and its settings, as a player draws them. It may not be fit to play yet.
import bytes { Bytes }
import json { Json }
import ./chart { Chart }
import ./game { Game }
import ./grid { Cell, Seam, SeamNumber, Tide, all_cells, columns, numbered_seam, rows, seam_count }
import ./hint { tides_alone_win }
import ./level { Level }

// The code is what's saved and sent, and keeps a link short.
pub table Ground | code: Int {
  land           | 0
  shoal          | 1
  sea            | 2
  water          | 3
  ice            | 4
  ridge          | 5
}

pub Ground is Json, Bytes {
  fn written_as(self) -> Int { @code }
}

pub const longest_breath = 5
pub const largest_budget = 99
pub const most_tides = 6

pub type Breath = Int where 1 <= it <= longest_breath
pub type Budget = Int where 1 <= it <= largest_budget
pub type Tides = List<Tide> where 1 <= it.size <= most_tides

type Grounds = List<Ground> where it.size == columns * rows
type Cracks = List<Bool> where it.size == seam_count

// There's just one way to write each design, so two that look the same are equal.
pub type Design {
  grounds: Grounds,  // By each cell's number.
  cracks: Cracks,    // By each seam's number.
  pub pod: Cell,
  pub breath: Breath,
  pub budget: Budget,
  pub tides: Tides,
}
  // An old crack lies only where a player could crack.
  claim every number in 0..seam_count {
    if @cracks[number] { can_crack(@grounds, numbered_seam(number)) }
  }

pub Design is Json, Bytes

table can_part(first: Ground, second: Ground) -> Bool {
  :ice            | :ice or :ridge or :land => true
  :ridge or :land | :ice                    => true
  :ridge          | :land                   => true
  :land           | :ridge                  => true
  _               | _                       => false
}

fn can_crack(grounds: Grounds, seam: Seam) -> Bool {
  can_part(grounds[seam.first.number()], grounds[seam.second.number()])
}

pub fn Design.of(level: Level) -> Design {
  var design = Design {
    grounds: all_cells().map(cell => ground_in(level.chart, cell)),
    cracks: List.filled(seam_count, false),
    pod: level.start,
    breath: level.breath,
    budget: level.budget,
    tides: level.tides,
  }

  for seam in level.chart.cracks { design.set_crack(seam.number(), true) }
  design
}

pub fn ground_in(chart: Chart, cell: Cell) -> Ground {
  if chart.land.has(cell) { return :land }
  if chart.ridges.has(cell) { return :ridge }
  if chart.ice.has(cell) { return :ice }
  if chart.shoals.has(cell) { return :shoal }
  if chart.sea.has(cell) { :sea } else { :water }
}

pub fn Design.with_budget(self, budget: Budget) -> Design { Design { ..self, budget } }

// Whether the two have the same map, breath and tides, so that a win of one is a win of the other,
// given the crack for it.
pub fn Design.differs_only_in_budget(self, other: Design) -> Bool {
  @with_budget(other.budget) == other
}

pub fn Design.ground(self, cell: Cell) -> Ground { @grounds[cell.number()] }

pub fn Design.paint(edit self, cell: Cell, ground: Ground) {
  claim every other: Cell {
    @ground(other) == if other == cell { ground } else { old @ground(other) }
  }

  // It removes just the old cracks that can't lie there any more.
  claim every number in 0..seam_count {
    @cracks[number] == ((old @cracks)[number] and can_crack(@grounds, numbered_seam(number)))
  }

  @grounds[cell.number()] = ground
  @cracks = List.filled_by(seam_count, number => {
    @cracks[number] and can_crack(@grounds, numbered_seam(number))
  })
}

// Draws an old crack, if one can lie there, or erases it.
pub fn Design.set_crack(edit self, number: SeamNumber, is_cracked: Bool) {
  claim @cracks
    == (old @cracks).with_item_at(number, is_cracked and can_crack(@grounds, numbered_seam(number)))
  claim identical(self, Design { ..old self, cracks: @cracks })

  @cracks[number] = is_cracked and can_crack(@grounds, numbered_seam(number))
}

fn Design.cells_of(self, ground: Ground) -> Set<Cell> {
  Set.of(all_cells().filter(cell => @ground(cell) == ground))
}

pub fn Design.chart(self) -> Chart {
  claim every cell: Cell { ground_in(result, cell) == @ground(cell) }

  // Whatever the table above says, no old crack is in the water, on land or through a ridge.
  claim every seam in result.cracks { result.is_in_ice(seam) and not result.is_in_ridge(seam) }
  claim every number in 0..seam_count {
    result.cracks.has(numbered_seam(number)) == @cracks[number]
  }

  var cracks = Set<Seam>()
  for number, is_cracked in @cracks {
    invariant every seam in cracks { can_crack(@grounds, seam) }
    invariant every other in 0..seam_count {
      cracks.has(numbered_seam(other)) == (other < number and @cracks[other])
    }

    if is_cracked { cracks.add(numbered_seam(number)) }
  }

  Chart {
    land: @cells_of(:land),
    shoals: @cells_of(:shoal),
    sea: @cells_of(:sea),
    ice: @cells_of(:ice).union(@cells_of(:ridge)),
    ridges: @cells_of(:ridge),
    cracks,
  }
}

// Why a design can't be played.
pub table Problem | message: Str {
  no_sea          | "The chart needs some sea."
  misplaced_pod   | "The pod must start in open water, short of the sea."
  repeated_tide   | "The tide must change each turn."
  wins_itself     | "The tides win this with no crack."
}

// Fails with the first problem that applies.
pub fn Design.level(self) -> Level {
  spec has_sea = @grounds.has(:sea)
  spec is_afloat = @ground(@pod) == :water
  spec tide_turns = every turn in 1..@tides.size { @tides[turn] != @tides[turn - 1] }
  claim (fails :no_sea) == not has_sea
  claim (fails :misplaced_pod) == (has_sea and not is_afloat)
  claim (fails :repeated_tide) == (has_sea and is_afloat and not tide_turns)
  claim if succeeds {
    identical(result.chart, @chart())
      and (result.start, result.breath, result.budget) == (@pod, @breath, @budget)
      and result.tides == @tides
  }

  // The budget has no say in whether a design can be played.
  @with_budget(largest_budget).checked_level().with_budget(@budget)
}

fn Design.checked_level(self) -> Level {
  if not @grounds.has(:sea) { fail Problem.no_sea }
  if @ground(@pod) != :water { fail Problem.misplaced_pod }
  for turn in 1..@tides.size {
    if @tides[turn] == @tides[turn - 1] { fail Problem.repeated_tide }
  }

  level = Level.from_chart(@chart(), @pod, @breath, @budget, @tides)
  if tides_alone_win(Game(level)) { fail Problem.wins_itself }
  level
}

pub fn Design.problem(self) -> Problem? {
  _ = @level() catch problem { return problem }
  none
}
