// The timing of a turn as it's shown: first the slabs drift off, and then the pod swims.
import ./art/point { Point, center, flow }
import ./rules/game { Game, Passage }
import ./rules/grid { Cell, columns, rows }
import ./rules/target { Target }

// For someone who asks for this, a turn is over at once, and the whales and the water keep still.
pub const reduced_motion = "(prefers-reduced-motion: reduce)"

const cells_a_second = 3.4

// The last whale has arrived once the first could have swum this many cells past the route's end.
pub const pod_length = 2.2

// A whale swims a little off the route's middle, so it can enter a cell from this far away.
const entry_distance = 0.7

// The figures show the game and its target as they were before the tide, until this is over.
pub data Playback { before: Game, passage: Passage, target: Target? = none }

// How far the slabs have to go before the last of them is off the chart.
fn Playback.drift_length(self) -> F64 {
  lengths = @passage.slabs.map(cell => match @passage.tide {
    :north => cell.y + 1
    :east => columns - cell.x
    :south => rows - cell.y
    :west => cell.x + 1
  })

  F64(lengths.max() else 0) + 0.5
}

fn Playback.drift_seconds(self) -> F64 { 0.6 * @drift_length().sqrt() }

pub fn Playback.seconds(self) -> F64 {
  if @passage.route.size == 1 { return @drift_seconds() }
  @drift_seconds() + (F64(@passage.route.size - 1) + pod_length) / cells_a_second
}

// Slabs are heavy, so they start slowly and gather speed.
pub fn Playback.slide(self, elapsed: F64) -> Point {
  flow(@passage.tide) * (@drift_length() * min(elapsed / @drift_seconds(), 1.0).powi(2))
}

// How many cells along the route the first whale is. It's negative until the slabs have gone.
pub fn Playback.swum(self, elapsed: F64) -> F64 { (elapsed - @drift_seconds()) * cells_a_second }

pub fn place_along(route: [Cell], distance: F64) -> Point {
  passed = distance.floor().to_int_clamped(0, route.size - 1)
  next = min(passed + 1, route.size - 1)
  center(route[passed]).toward(center(route[next]), (distance - F64(passed)).clamp(0.0, 1.0))
}

// Which cell of the route a whale is in, given that it trails its `goal` along it. A route can pass
// through a cell twice, so this finds the latest visit that the whale could have got to.
pub fn distance_reached(route: [Cell], place: Point, goal: F64) -> Int {
  furthest = (goal + entry_distance).floor().to_int_clamped(0, route.size - 1)
  var nearest = 0
  for at in 1..=furthest {
    if (center(route[at]) - place).length() <= (center(route[nearest]) - place).length() {
      nearest = at
    }
  }

  nearest
}

// How many cells of ice a whale that's this far along has been under since it last had air.
pub fn dive_along(route: [Cell], ice: Set<Cell>, at: Int) -> Int {
  at - (route[..at + 1].find_last_where(cell => not ice.has(cell)) else 0)
}
