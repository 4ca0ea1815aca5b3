import random
import ./grid { seam_between }
import ./helpers { at, notch_win, random_move, win_by }
import ./hint { hint_for }
import ./levels { levels }

const first = Design.of(levels[0])

test "a win's length counts the crack that it wasted, and its plan doesn't" {
  wasteful = win_by([[(7, 4), (7, 5), (8, 5), (8, 4), (8, 5), (8, 6)]])
  expect notch_win.target_on(first) == Target { par: 3, budget: 8, plan: [[at(7, 4)], []] }
  expect wasteful.target_on(first) == Target { par: 4, budget: 8, plan: [[at(7, 4)], []] }
}

test "a win that legal play doesn't bear out has no length" {
  notch = notch_win.cuts[0]
  in_water = seam_between(at(1, 6), at(2, 6)).number()
  floor = List.filled_by(6, i => seam_between(at(4 + i, 7), at(4 + i, 8)).number())
  cheats: List<List<List<SeamNumber>>> = [
    [],
    [[], []],
    [notch[1..]],
    [[], notch],
    [notch, []],
    [notch + [notch[0]]],
    [notch + [in_water]],
    [notch + floor],
  ]
  for cuts in cheats { expect Win { cuts }.length_on(first) is none }
  expect Win { cuts: [notch + floor[1..]] }.length_on(first) == 8
}

test "a crack that was mended after a tide is no part of a win" {
  var design = first
  design.tides = [:east, :north]
  var attempt = Attempt(design.level())
  notch = notch_win.cuts[0].map(numbered_seam)
  stray = seam_between(at(5, 5), at(5, 6))
  moves: List<Move> = [
    :crack([stray]),
    :start_over,
    :crack([stray, notch[0], notch[1]]),
    :tide,
    :mend(stray),
    :mend(notch[0]),
    :crack([notch[0], notch[2]]),
    :tide,
  ]
  for move in moves { expect attempt.make(move) }
  expect attempt.cuts() == [[notch[1]], [notch[0], notch[2]]]
  expect Win.of(attempt).length_on(design) == 3
}

pub fn length_by_hints(design: Design, target: Target) -> Int {
  var game = Game(design.level())
  while hint_for(game, target.plan) is some(hint) {
    match hint {
      :cut(seams) => game.crack(seams[0])
      :run_tide => _ = game.run_tide()
      :off_course => panic("the hints led astray")
    }
  }

  expect game.outcome() == :escaped
  game.drawn.size
}

// The player mostly keeps to a level's plan, with stray cracks, mends and fresh starts.
test "any win is borne out at the length that it used, and its hints win within that" {
  set_time_limit(3m)
  (level, seed) = (levels[each(0..12)], each(0..6))
  var design = Design.of(level), rng = random.new(seed)
  design.budget = 99
  var attempt = Attempt(design.level())
  while attempt.game.outcome() != :escaped {
    expect attempt.make(random_move(edit rng, attempt.game, level.plan))
  }

  target = Win.of(attempt).target_on(design) else panic("it was won")
  expect target.par == attempt.game.drawn.size and length_by_hints(design, target) <= target.par
}
