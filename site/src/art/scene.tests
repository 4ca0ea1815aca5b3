// The whales as the frames show them, held against the route that the rules proved.
import random
import ../rules/grid { Tide, cell_at }
import ../rules/helpers { at, cut_loose, random_turns }
import ../rules/level { Level }
import ../rules/levels { levels }

// The pod, and the cells that the middle of each whale has been in, in order.
data Watch { pod: Pod = Pod(), tracks: List<List<Cell>> = [[], [], [], []] }

// In every frame, the bubbles are held against the calf's own track.
fn Watch.frame(edit self, game: Game, playback: Playback?, elapsed: F64, seconds: F64) {
  scene = Scene { game, forecast: Forecast {}, playback, elapsed, hint: [], tip: none }
  @pod.advance(game.chart, course_in(scene), seconds)
  for i, whale in @pod.whales {
    (x, y) = (whale.place.x.floor().to_int_clamped(), whale.place.y.floor().to_int_clamped())
    cell = cell_at(x, y) else panic("a whale has left the chart")
    if @tracks[i].last() != cell { @tracks[i].push(cell) }
    if whale.is_calf {
      entered_since_air = @tracks[i].reversed().find_where(passed => game.chart.is_open(passed))
      expect empty_bubbles(scene, whale) == entered_since_air
    }
  }
}

// A rest is long enough for the whales to go all round their pool.
fn Watch.rest(edit self, game: Game) {
  @tracks = [[], [], [], []]
  for _ in 0..60 { @frame(game, none, 0.0, 0.2) }
  for track in @tracks {
    expect track.all(cell => game.chart.is_open(cell))
    expect track.all(cell => (cell.x - game.pod.x).abs() <= 2 and (cell.y - game.pod.y).abs() <= 2)
  }
}

fn longest_dive(track: [Cell], ice: Set<Cell>) -> Int {
  var longest = 0, dive = 0
  for cell in track {
    dive = if ice.has(cell) { dive + 1 } else { 0 }
    longest = max(longest, dive)
  }

  longest
}

// The cells of a route that are left over once a track has passed through all it can, in order.
fn missed(route: [Cell], track: [Cell]) -> List<Cell> {
  var passed = 0
  for cell in track {
    if route.get(passed) == cell { passed += 1 }
  }

  route[passed..]
}

fn watch_turn(before: Game, frames_a_second: F64) {
  var watch = Watch {}, game = copy before, elapsed = 0.0
  watch.rest(game)
  passage = game.run_tide() else panic("the game isn't over")
  (playback, frame) = (Playback { before, passage }, 1.0 / frames_a_second)
  while elapsed < playback.seconds() + 1.0 {
    elapsed += frame
    watch.frame(game, if elapsed < playback.seconds() { playback } else { none }, elapsed, frame)
  }

  for track in watch.tracks {
    expect track.all(cell => not game.chart.land.has(cell) and not game.chart.shoals.has(cell))
    expect track.all(cell => not game.chart.ice.has(cell) or passage.route.has(cell))
    expect longest_dive(track, game.chart.ice) <= game.level.breath
    if passage.route.size > 1 { expect missed(passage.route, track) == [] }
  }

  watch.rest(game)
}

test "every whale swims the whole route, by each of its holes, and rests in open water" (
  seed: Int,
) {
  for before in random_turns(seed) { watch_turn(before, [20.0, 30.0, 60.0][seed.floor_mod(3)]) }
}

test "every whale swims the whole route, and rests in open water, through every level's plan" {
  for level in levels {
    var game = Game(level)
    for cells in level.plan {
      cut_loose(edit game, cells)
      if game.outcome() == :playing { watch_turn(game, 60.0) }
      _ = game.run_tide()
    }
  }
}

fn level_on(map: Str, breath: Size) -> Game {
  Game(Level("Test", "", breath: breath, budget: 20, tides: [Tide.north], map: map))
}

test "the whales turn aside for a hole that they need" {
  map = """
    B o o o ~
    # # . # #
    # # # # #
    """
  for rate in [20.0, 60.0, 144.0] { watch_turn(level_on(map, 2), rate) }
}

test "the whales don't circle over a rock in their pool, or under a corner of the ice" {
  map = """
    # # # # # #
    # . B . # #
    # . # . # #
    # . . . # #
    # # # # # #
    """
  watch_turn(level_on(map, 1), 60.0)
  watch_turn(level_on("# # # # #\n# B . . #\n# . o o #\n# . o o #\n# # # # #", 1), 60.0)
}

test "the whales keep to open water when a tide reshapes their pool" {
  map = """
    # # # : : #
    # # o 1 1 #
    # # o 1 1 #
    # . . B 1 #
    # # # # # #
    """
  var game = level_on(map, 1)
  cut_loose(edit game, copy game.level.plan[0])
  watch_turn(game, 60.0)
}

// The page's longest frame is a quarter of a second, in which the calf can pass a whole cell.
test "the bubbles suit the calf's cell, however uneven the frames are" (seed: Int) {
  var rng = random.new(seed), game = Game(levels[0]), pod = Pod(), elapsed = 0.0
  cut_loose(edit game, levels[0].plan[0])
  before = copy game
  playback = Playback { before, passage: game.run_tide() else panic("the game isn't over") }
  while elapsed < playback.seconds() {
    seconds = [0.007, 0.017, 0.05, 0.25][rng.below(4)]
    elapsed += seconds
    scene = Scene { game, forecast: Forecast {}, playback, elapsed, hint: [], tip: none }
    pod.advance(game.chart, course_in(scene), seconds)
    calf = pod.whales.first_where(whale => whale.is_calf) else panic("every pod has a calf")
    if 4.0 <= calf.place.x < 12.0 and 4.0 <= calf.place.y < 5.0 {
      column = calf.place.x.floor().to_int_clamped()
      expect empty_bubbles(scene, calf) == [1, 2, 3, 0, 1, 2, 3, 0][column - 4]
    }
  }
}
