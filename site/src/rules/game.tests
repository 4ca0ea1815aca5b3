import ./grid { seam_between }
import ./helpers { at, cove }

fn cut_the_notch(edit game: Game) {
  for other in [at(3, 1), at(4, 2), at(5, 1)] { game.crack(seam_between(at(4, 1), other)) }
}

test "the tide takes a slab, and the pod swims out through the gap" {
  var game = Game(cove())
  cut_the_notch(edit game)
  passage = game.run_tide() else panic("the game isn't over")
  expect passage.slabs.keys() == [at(4, 1)]
  expect passage.route == List.filled_by(7, i => at(i + 1, 1))
  expect game.outcome() == :escaped and game.crack_left() == 4
  expect game.chart.ice.size == 9 and game.carried_off.size == 1
}

test "a loose slab waits for a tide that suits it" {
  var game = Game(cove())
  _ = game.run_tide()
  cut_the_notch(edit game)
  expect game.tide() == :east
  _ = game.run_tide()
  expect game.carried_off.is_empty() and game.pod == at(1, 1)

  // Reaching the sea on the last tide still counts.
  _ = game.run_tide()
  expect game.outcome() == :escaped
}

test "nothing more can be done after the last tide" {
  var game = Game(cove())
  for _ in 0..3 { _ = game.run_tide() }
  expect game.outcome() == :frozen_in and game.run_tide() is none
  expect game.crack(seam_between(at(2, 1), at(3, 1))) fails :game_over
}

test "a crack is refused with its reason" {
  var game = Game(cove(budget: 1))
  expect game.crack(seam_between(at(1, 1), at(2, 1))) fails :no_ice
  expect game.crack(seam_between(at(0, 0), at(1, 0))) fails :no_ice
  expect game.crack(seam_between(at(5, 1), at(5, 2))) fails :already_cracked
  expect game.crack(seam_between(at(5, 2), at(6, 2))) fails :ridge
  game.crack(seam_between(at(2, 1), at(3, 1)))
  expect game.crack(seam_between(at(2, 1), at(3, 1))) fails :already_cracked
  expect game.crack(seam_between(at(3, 1), at(4, 1))) fails :out_of_crack
}

test "mending gives a crack back, unless it's an old one or has let a slab go" {
  var game = Game(cove())
  (idle, old_crack) = (seam_between(at(2, 2), at(3, 2)), seam_between(at(5, 1), at(5, 2)))
  spent = [at(3, 1), at(2, 2)].map(other => seam_between(at(2, 1), other))
  for seam in spent + [idle] { game.crack(seam) }
  _ = game.run_tide()
  expect game.carried_off.size == 1 and game.crack_left() == 4

  for seam in spent + [idle, old_crack] { game.mend(seam) }
  expect game.crack_left() == 5
  expect game.chart.cracks.has(old_crack) and not game.chart.cracks.has(idle)
}

test "cracking and mending on a later turn leave the ice, the pod and the turn alone" {
  var game = Game(cove())
  for other in [at(2, 1), at(3, 2), at(4, 1)] { game.crack(seam_between(at(3, 1), other)) }
  _ = game.run_tide()
  expect game.turn == 1 and game.pod == at(3, 1) and game.carried_off.keys() == [at(3, 1)]

  (before, seam) = (copy game, seam_between(at(4, 1), at(4, 2)))
  game.crack(seam)
  game.mend(seam)
  expect game == before
}
