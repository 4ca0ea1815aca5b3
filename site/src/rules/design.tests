import ./grid { seam_between }
import ./helpers { at }
import ./level { cuts_to_free }
import ./levels { levels, simple_coast }

test "a copy of any level has that level's map and settings, and can be played" {
  for level in levels {
    copied = Design.of(level).level()
    expect copied.chart == level.chart and copied.start == level.start
    expect (copied.breath, copied.budget, copied.tides) == (level.breath, level.budget, level.tides)
  }
}

test "a new chart can be played, and won" {
  var game = Game(Design.of(simple_coast).level())
  for seam in cuts_to_free(game.chart, simple_coast.plan[0]) { game.crack(seam) }
  _ = game.run_tide()
  expect game.outcome() == :escaped
}

test "each problem hides those that come after it" {
  var design = Design.of(levels[0])
  design.paint(at(7, 4), :water)
  expect design.problem() == :wins_itself
  design.tides = [:north, :east, :east]
  expect design.problem() == :repeated_tide
  for ground in Ground.all.filter(ground => ground != :water) {
    design.paint(at(2, 6), ground)
    expect design.problem() == :misplaced_pod
  }

  for cell in levels[0].chart.sea { design.paint(cell, :water) }
  expect design.problem() == :no_sea
}

test "the tides win with no crack even if that takes old cracks and a later tide" {
  var design = Design.of(levels[0])
  for seam in cuts_to_free(levels[0].chart, [at(7, 4)]) { design.set_crack(seam.number(), true) }
  design.tides = [:south, :west]
  expect design.problem() is none
  design.tides = [:south, :west, :north]
  expect design.problem() == :wins_itself
}

test "an old crack can be drawn just where a player could crack, and stays only while that's so" {
  (first, second) = (each(Ground.all), each(Ground.all))
  seam = seam_between(at(7, 6), at(8, 6))
  var drawn_after = Design.of(levels[0]), drawn_before = Design.of(levels[0])
  drawn_before.set_crack(seam.number(), true)
  for (cell, ground) in [(seam.first, first), (seam.second, second)] {
    drawn_after.paint(cell, ground)
    drawn_before.paint(cell, ground)
  }

  drawn_after.breath = 1
  could_crack = Game(drawn_after.level()).refusal(seam) is none
  drawn_after.set_crack(seam.number(), true)
  expect drawn_after.chart().cracks.has(seam) == could_crack
  expect drawn_before.chart().cracks == drawn_after.chart().cracks
  drawn_after.set_crack(seam.number(), false)
  expect drawn_after.chart().cracks.is_empty()
}

test "text that breaks a design's limits isn't read as one" {
  text = json.encode(Design.of(levels[0]))
  expect json.try_decode<Design>(text) == Design.of(levels[0])
  (part, spoiled) = each(
    (`"breath":3`, `"breath":0`),
    (`"breath":3`, `"breath":6`),
    (`"budget":8`, `"budget":0`),
    (`"budget":8`, `"budget":100`),
    (`["north","east"]`, `[]`),
    (`"east"]`, `"east","north","east","north","east","north"]`),
    (`"grounds":[0,`, `"grounds":[`),
    (`"grounds":[0,`, `"grounds":[6,`),
    (`"cracks":[false,`, `"cracks":[`),
    (`"cracks":[false,`, `"cracks":[true,`),
  )
  expect text.contains(part) and json.try_decode<Design>(text.replace(part, spoiled)) is none
}
