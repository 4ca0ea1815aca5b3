import random
import ./design { Design }
import ./grid { Cell }
import ./helpers { at, cove, random_move }
import ./levels { levels }

// The model is a plain list of every game so far, from which Undo drops the last.
test "an attempt agrees with a list of games, through any moves and Undo" (seed: Int) {
  var rng = random.new(seed)
  level = levels[rng.below(levels.size)]
  var attempt = Attempt(level), games: List<Game> = [Game(level)]
  for _ in 0..40 {
    var game = copy games[games.size - 1]
    move = random_move(edit rng, game, level.plan)
    if rng.chance(0.25) {
      expect attempt.undo() == (games.size > 1)
      games.truncate(max(games.size - 1, 1))
    } else {
      match move {
        :crack(seams) => for seam in seams { game.crack(seam) }
        :mend(seam) => game.mend(seam)
        :tide => _ = game.run_tide()
        :start_over => game = Game(level)
      }

      expect attempt.make(move)
      games.push(game)
    }

    expect attempt.game == games[games.size - 1] and attempt.can_undo() == (games.size > 1)
  }
}

test "a move that's illegal, or changes nothing, isn't made" {
  seam = seam_between(at(2, 1), at(3, 1))
  refused: List<Move> = [
    :crack([]),
    :crack([seam, seam]),
    :crack([Seam { first: at(3, 1), second: at(2, 1) }]),
    :crack([Seam { first: at(2, 1), second: at(4, 1) }]),
    :crack([seam, seam_between(at(5, 2), at(6, 2))]),
    :mend(seam),
    :start_over,
  ]
  var attempt = Attempt(cove())
  for move in refused {
    expect not attempt.make(move)
    expect attempt == Attempt(cove())
  }
}

fn random_attempt(seed: Int, steps: Int) -> Attempt {
  var rng = random.new(seed)
  var attempt = Attempt(levels[rng.below(levels.size)])
  for _ in 0..steps {
    expect attempt.make(random_move(edit rng, attempt.game, attempt.game.level.plan))
  }

  attempt
}

test "a kept game comes back with the same 100 steps of Undo, unless it was won" {
  set_time_limit(2m)
  seed = each(0..24)
  var left = random_attempt(seed, seed * 11)
  var back = Attempt.resume(left.game.level, left.to_text())
  if left.game.outcome() == :escaped { left = Attempt(copy left.game.level) }
  for _ in 0..100 { expect back.game == left.game and back.undo() == left.undo() }
  expect back.game == left.game
}

test "what's kept doesn't grow with each new try" {
  var attempt = Attempt(cove())
  for _ in 0..200 { expect attempt.make(:tide) and attempt.make(:start_over) }
  expect json.decode<Journal>(attempt.to_text()).moves.size == 100
}

test "text that isn't a journal gives a fresh level" {
  text = each(
    "",
    "nonsense",
    "null",
    `{"moves":["tide"`,
    `{"moves":["tide","fly"]}`,
    `{"moves":["tide",{"crack":[{"first":{"x":15,"y":3},"second":{"x":16,"y":3}}]}]}`,
  )
  expect Attempt.resume(levels[1], text) == Attempt(levels[1])
  expect Attempt.resume(levels[1], `{"moves":["tide"]}`).game.turn == 1
}

test "a journal with one illegal move is dropped whole" {
  notch: List<Seam> = [at(3, 1), at(2, 2)].map(other => seam_between(at(2, 1), other))
  floor = List.filled_by(5, i => seam_between(at(i + 2, 2), at(i + 2, 3)))
  legal: List<Move> = [:crack(notch), :tide]
  cheats: List<List<Move>> = [
    [:mend(notch[0])],
    [:crack(floor), :crack([seam_between(at(3, 2), at(4, 2))])],
    [:crack([Seam { first: at(3, 1), second: at(5, 1) }])],
    [:tide, :tide, :tide],
    [:tide, :tide, :crack(floor)],
  ]
  expect Attempt.resume(cove(), json.encode(Journal { moves: legal })).game.crack_left() == 5
  for cheat in cheats {
    expect Attempt.resume(cove(), json.encode(Journal { moves: legal + cheat })) == Attempt(cove())
  }
}

// The game as it stands, and then after each step of Undo.
fn steps_back(take attempt: Attempt) -> List<Game> {
  var games: List<Game> = [attempt.game]
  while attempt.undo() { games.push(attempt.game) }
  games
}

fn position(game: Game) -> (Set<Seam>, Set<Cell>, Cell, Int) {
  (game.drawn, game.carried_off, game.pod, game.turn)
}

// The model is the list of games that Undo went through with the old budget.
test "a game carries over to any budget that can pay for it, with each step back that fits" {
  set_time_limit(3m)
  seed = each(0..48)
  var rng = random.new(seed)
  level = levels[seed % levels.size]
  design = Design.of(level)
  var left = Attempt(design.with_budget(60).level())
  for _ in 0..30 {
    expect left.make(random_move(edit rng, left.game, level.plan))
  }

  if left.game.outcome() == :escaped { expect left.undo() }
  (before, used) = (steps_back(left), left.game.drawn.size)
  for budget in [used - 1, used, used + 1, used + 4, 99].filter(budget => budget >= 1) {
    fresh = Attempt(design.with_budget(budget).level())
    carried = Attempt.carry_over(fresh.game.level, left.to_text())
    if budget < used {
      expect carried == fresh
      continue
    }

    now = steps_back(carried).map(position)
    fitting = before.find_where(game => game.drawn.size > budget) else before.size
    expect now[..fitting] == before[..fitting].map(position)
    if fitting == before.size { expect now.size == fitting }
  }
}

test "a lower budget leaves out just what was mended or started over from above it" {
  [a, b, c, d] = List.filled_by(4, i => seam_between(at(i + 2, 2), at(i + 2, 3))) else panic("four")
  cases: List<(List<Move>, List<Move>)> = [
    ([:crack([a, b, c]), :tide, :mend(b)], [:crack([a, c]), :tide]),
    ([:crack([a]), :crack([b, c, d]), :mend(a), :mend(d), :mend(c)], [:crack([b, c]), :mend(c)]),
    ([:crack([a]), :mend(a), :crack([a, b, c]), :mend(a)], [:crack([a]), :mend(a), :crack([b, c])]),
    (
      [:crack([a, b]), :start_over, :crack([a, b, c]), :tide, :start_over, :crack([d])],
      [:crack([a, b]), :start_over, :crack([d])],
    ),
  ]
  for (moves, kept) in cases {
    expect Attempt.carry_over(cove(budget: 2), json.encode(Journal { moves })).moves == kept
  }
}

test "a level's game that was once above its budget is dropped, though a chart's carries over" {
  [a, b, c] = List.filled_by(3, i => seam_between(at(i + 2, 2), at(i + 2, 3))) else panic("three")
  (level, text) = (cove(budget: 2), json.encode(Journal { moves: [:crack([a, b, c]), :mend(b)] }))
  expect Attempt.resume(level, text) == Attempt(level)
  expect Attempt.carry_over(level, text).game.drawn.size == 2
}
