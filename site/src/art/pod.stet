// How the whales move. They mill about in their pool, and file along the route when it opens.
import math { pi, tau }
import ../playback { place_along, pod_length }
import ../rules/chart { Chart }
import ../rules/grid { Cell, cell_at }
import ./point { Point, center, polar }

pub data Whale {
  length: F64,
  lag: F64,  // How many cells it keeps behind the leader.
  is_calf: Bool = false,
  place: Point = Point { x: -9.0 },  // It starts out of sight, until it's first put in its pool.
  heading: F64 = 0.0,
  bend: F64 = 0.0,
  tailbeat: F64 = 0.0,
  since_breath: F64 = 0.0,  // In seconds.
  is_under_ice: Bool = false,
}

// A puff of mist where a whale has breathed.
pub data Blow { place: Point, size: F64, age: F64 = 0.0 }

pub const blow_seconds = 1.4
const calf_lag = 0.6

// A whale trails its goal, so it waits at each end of the route for this many cells' time. If it
// didn't, it would cut the corner on its way out of one pool and into the next.
const lead_in = 1.2
const lead_out = 0.5

pub data Pod { whales: List<Whale>, blows: List<Blow> = [], time: F64 = 0.0 }

// Where the pod is. `route` is just one cell while it rests.
pub data Course { route: List<Cell>, swum: F64 }

pub fn Pod.new() -> Pod {
  Pod {
    whales: [
      Whale { length: 1.25, lag: pod_length - lead_out, heading: -2.1, since_breath: 1.0 },
      Whale { length: 1.02, lag: 1.15, heading: -0.9, since_breath: 2.6 },
      Whale { length: 1.18, lag: 0.0, heading: 1.6, since_breath: 4.4 },
      Whale { length: 0.68, lag: calf_lag, heading: 1.4, since_breath: 3.9, is_calf: true },
    ],
  }
}

pub fn Pod.advance(edit self, chart: Chart, course: Course, seconds: F64) {
  @time += seconds
  for edit blow in @blows { blow.age += seconds }
  @blows.retain(blow => blow.age < blow_seconds)
  for edit whale in @whales {
    whale.swim_to(whale.goal(chart, course, @time), seconds)
    if whale.breathes(chart, seconds) {
      head = whale.place + polar(whale.heading, whale.length * 0.25)
      @blows.push(Blow { place: head, size: whale.length })
    }
  }
}

fn Whale.goal(self, chart: Chart, course: Course, time: F64) -> Point {
  (distance, last) = (course.swum - @lag, course.route.size - 1)
  if last > 0 and -lead_in < distance < F64(last) + lead_out {
    return place_along(course.route, distance) + polar(@lag * 4.0, 0.14)
  }

  // A tide can reshape the pool, and then the clear way into the new one is by the pod's own cell.
  home = course.route[if distance > 0.0 { last } else { 0 }]
  pool = pool_around(chart, home)
  if not pool.has(@place) { return center(home) }

  // The calf circles inside its mother, who leads.
  (middle, room) = (pool.middle(), 0.24 + 0.055 * F64(pool.area()))
  if @is_calf { return middle + polar(time * 0.55 - 0.25, room * 0.55) }
  middle + polar(time * 0.55 - @lag * 2.2, room * (1.0 + 0.1 * (time * 0.4 + @lag * 5.0).sin()))
}

// A rectangle of cells, by its edges. Any other shape could have land or ice between its parts.
data Pool { left: Int, top: Int, right: Int, bottom: Int }

fn Pool.area(self) -> Int { (@right - @left) * (@bottom - @top) }

fn Pool.middle(self) -> Point {
  Point { x: F64(@left + @right), y: F64(@top + @bottom) } / 2.0
}

fn Pool.has(self, place: Point) -> Bool {
  F64(@left) < place.x < F64(@right) and F64(@top) < place.y < F64(@bottom)
}

fn Pool.is_open(self, chart: Chart) -> Bool {
  for y in @top..@bottom {
    for x in @left..@right {
      cell = cell_at(x, y) else return false
      if not chart.is_open(cell) { return false }
    }
  }

  true
}

// How many cells a pool may take in on each side of the pod's own, with the most even first.
const spreads = [(1, 1), (0, 2), (2, 0), (0, 1), (1, 0), (0, 0)]

// The largest pool of open water around a cell.
fn pool_around(chart: Chart, cell: Cell) -> Pool {
  (x, y) = (Int(cell.x), Int(cell.y))
  var best = Pool { left: x, top: y, right: x + 1, bottom: y + 1 }
  for (west, east) in spreads {
    for (north, south) in spreads {
      pool = Pool { left: x - west, top: y - north, right: x + 1 + east, bottom: y + 1 + south }
      if pool.area() > best.area() and pool.is_open(chart) { best = pool }
    }
  }

  best
}

fn Whale.swim_to(edit self, goal: Point, seconds: F64) {
  // After Undo, or if the picture is still, the whale is simply put where it belongs.
  if (goal - @place).length() > 3.0 or seconds == 0.0 {
    @place = goal
    return
  }

  step = (goal - @place) * (1.0 - (-7.0 * seconds).exp())
  turn = (step.angle() - @heading + pi).floor_mod(tau) - pi
  ease = 1.0 - (-8.0 * seconds).exp()
  @place += step
  @heading += turn * ease
  @bend += ((turn * 5.0).clamp(-0.9, 0.9) - @bend) * ease
  @tailbeat += (3.0 * seconds + 3.0 * step.length()) / @length
}

// A whale blows as soon as it's out from under the ice, and every few seconds after that.
fn Whale.breathes(edit self, chart: Chart, seconds: F64) -> Bool {
  cell = cell_at(@place.x.floor().to_int_clamped(), @place.y.floor().to_int_clamped())
  was_under_ice = @is_under_ice
  @is_under_ice = cell is some(here) and chart.ice.has(here)
  @since_breath += seconds
  if @is_under_ice or @since_breath < if was_under_ice { 0.25 } else { 5.0 } { return false }
  @since_breath = 0.0
  true
}
