import ./grid { seam_between }
import ./helpers { at, cove, random_turns }
import ./levels { levels }

fn follow_hints(edit game: Game) {
  while hint_for(game) is some(hint) {
    match hint {
      :cut(seams) => game.crack(seams[0])
      :run_tide => _ = game.run_tide()
      :off_course => panic("the hints led astray")
    }
  }
}

test "following the hints wins every level at par" {
  for level in levels {
    var game = Game(level)
    follow_hints(edit game)
    expect game.outcome() == :escaped and game.drawn.size == level.par()
  }
}

test "there's no hint once the plan can't be paid for" {
  var game = Game(cove(budget: 4))
  game.crack(seam_between(at(2, 1), at(3, 1)))
  expect hint_for(game) is some(:cut(_))
  game.crack(seam_between(at(2, 2), at(3, 2)))
  expect hint_for(game) == :off_course
}

test "there's no hint once the plan's tide has been missed" {
  var game = Game(cove())
  _ = game.run_tide()
  expect hint_for(game) == :off_course
}

test "wherever a careless player is given a hint, following the hints wins" (seed: Int) {
  var turns = random_turns(seed)
  for edit game in turns {
    if hint_for(game) == :off_course { continue }
    follow_hints(edit game)
    expect game.outcome() == :escaped
  }
}
