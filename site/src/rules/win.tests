import random
import ./design { Ground }
import ./grid { all_cells, seam_between, seam_count }
import ./helpers { at, length_by_hints, notch_win, random_move, win_by }
import ./level { cuts_to_free }
import ./levels { levels }

const first = Design.of(levels[0])

test "a win's length counts the crack that it wasted, and its plan doesn't" {
  wasteful = win_by([[(7, 4), (7, 5), (8, 5), (8, 4), (8, 5), (8, 6)]])
  expect notch_win.target_on(first) == Target { par: 3, budget: 8, plan: [[at(7, 4)], []] }
  expect wasteful.target_on(first) == Target { par: 4, budget: 8, plan: [[at(7, 4)], []] }
}

test "a win that legal play doesn't bear out has no length" {
  notch = notch_win.cuts[0]
  in_water = seam_between(at(1, 6), at(2, 6)).number()
  floor = List.filled_by(6, i => seam_between(at(4 + i, 7), at(4 + i, 8)).number())
  cheats: List<List<List<SeamNumber>>> = [
    [],
    [[], []],
    [notch[1..]],
    [[], notch],
    [notch, []],
    [notch + [notch[0]]],
    [notch + [in_water]],
    [notch + floor],
  ]
  for cuts in cheats { expect Win { cuts }.length_on(first) is none }
  expect Win { cuts: [notch + floor[1..]] }.length_on(first) == 8
}

test "a crack that was mended after a tide is no part of a win" {
  var design = first
  design.tides = [:east, :north]
  var attempt = Attempt(design.level())
  notch = notch_win.cuts[0].map(numbered_seam)
  stray = seam_between(at(5, 5), at(5, 6))
  moves: List<Move> = [
    :crack([stray]),
    :start_over,
    :crack([stray, notch[0], notch[1]]),
    :tide,
    :mend(stray),
    :mend(notch[0]),
    :crack([notch[0], notch[2]]),
    :tide,
  ]
  for move in moves { expect attempt.make(move) }
  expect attempt.cuts() == [[notch[1]], [notch[0], notch[2]]]
  expect Win.of(attempt).length_on(design) == 3
}

// The player mostly keeps to a level's plan, with stray cracks, mends and fresh starts.
test "any win is borne out at the length that it used, and its hints win within that" {
  set_time_limit(3m)
  (level, seed) = (levels[each(0..12)], each(0..6))
  var design = Design.of(level), rng = random.new(seed)
  design.budget = 99
  var attempt = Attempt(design.level())
  while attempt.game.outcome() != :escaped {
    expect attempt.make(random_move(edit rng, attempt.game, level.plan))
  }

  target = Win.of(attempt).target_on(design) else panic("it was won")
  expect target.par == attempt.game.drawn.size
  expect length_by_hints(Game(design.level()), target.plan) <= target.par

  // It needs no more budget than that, whatever was mended on the way.
  design.budget = target.par
  expect Win.of(attempt).target_on(design) == Target { ..target, budget: target.par }
  expect length_by_hints(Game(design.level()), target.plan) <= target.par
  expect Win.of(attempt).target_on(design.with_budget(target.par - 1)) is none
}

// Ice with old cracks, and a scattering of everything else, right out to the chart's edges.
fn jumble(edit rng: random.Rng) -> Design {
  var design = first
  for cell in all_cells() {
    ground = if rng.chance(0.85) { Ground.ice } else { Ground.all[rng.below(6)] }
    design.paint(cell, if ground == :sea and cell.x < 10 { :land } else { ground })
  }

  design.paint(design.pod, :water)
  for _ in 0..rng.below(150) { design.set_crack(rng.below(seam_count), true) }
  design.breath = 1 + rng.below(3)
  design.budget = 99
  design.tides = [:north, :south, :east, :north, :west, :south]
  design
}

// The player cuts strips from the pod's row to the edge.
test "a win on a jumble of a chart is borne out at its length, and its hints win within that" {
  set_time_limit(3m)
  var wins = 0
  for seed in 0..60 {
    var rng = random.new(seed)
    design = jumble(edit rng)
    if design.problem() is not none { continue }
    var attempt = Attempt(design.level())
    while attempt.game.outcome() == :playing {
      (x, is_north) = (attempt.game.pod.x + rng.below(5), rng.chance(0.5))
      strip = all_cells().filter(cell => x <= cell.x <= x + 2 and is_north == (cell.y <= 6))
      for seam in cuts_to_free(attempt.game.chart, strip) { _ = attempt.make(:crack([seam])) }
      if attempt.game.drawn.keys().last() is some(seam) and rng.chance(0.3) {
        _ = attempt.make(:mend(seam))
      }

      expect attempt.make(:tide)
    }

    target = Win.of(attempt).target_on(design)
    expect (target is none) == (attempt.game.outcome() == :frozen_in)
    if target is some(known) {
      expect known.par == attempt.game.drawn.size
      expect length_by_hints(Game(design.level()), known.plan) <= known.par
      wins += 1
    }
  }

  expect wins >= 10
}
