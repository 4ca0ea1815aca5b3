import ./grid { seam_between }
import ./helpers { at, cove }
import ./levels { levels }

test "following the hints wins every level at par" {
  for level in levels {
    var game = Game(level)
    while hint_for(game) is some(hint) {
      match hint {
        :cut(seams) => game.crack(seams[0])
        :run_tide => _ = game.run_tide()
        :off_course => panic("the hints led astray")
      }
    }

    expect game.outcome() == :escaped and game.drawn.size == level.par()
  }
}

test "there's no hint once the plan can't be paid for" {
  var game = Game(cove(budget: 4))
  game.crack(seam_between(at(2, 1), at(3, 1)))
  expect hint_for(game) is some(:cut(_))
  game.crack(seam_between(at(2, 2), at(3, 2)))
  expect hint_for(game) == :off_course
}

test "there's no hint once the plan's tide has been missed" {
  var game = Game(cove())
  _ = game.run_tide()
  expect hint_for(game) == :off_course
}
