// A stroke is one drag across the chart. It cracks the seams that it passes along, and takes them
// back if it retraces its steps.
import ./game { Game, Refusal }
import ./grid { Corner, Seam, seam_along }

data Step { from: Corner, cracked: Seam? }

pub type Stroke { pub readonly tip: Corner, pub readonly has_moved: Bool, steps: List<Step> }

pub fn Stroke.new(start: Corner) -> Stroke { Stroke { tip: start, has_moved: false, steps: [] } }

spec fn differ_only_in_cracks(a: Game, b: Game) -> Bool {
  identical(a.level, b.level)
    and identical(a.chart.ice, b.chart.ice)
    and a.pod == b.pod
    and a.turn == b.turn
}

// The stroke passes over whatever it can't crack. If that left ice whole, it returns the reason.
pub fn Stroke.move_to(edit self, target: Corner, edit game: Game) -> Refusal? {
  claim differ_only_in_cracks(game, old game)

  var refusal: Refusal? = none
  for next in @tip.steps_to(target) {
    if @steps.last()?.from == next {
      if @steps.pop()?.cracked is some(seam) { game.mend(seam) }
    } else {
      seam = seam_along(@tip, next)
      reason = if seam is some(it) { try_crack(edit game, it) } else { :no_ice }
      @steps.push(Step { from: @tip, cracked: if reason is none { seam } else { none } })
      if reason is some(:ridge | :out_of_crack) { refusal = reason }
    }

    @tip = next
    @has_moved = true
  }

  refusal
}

// For the editor, which has no game. Returns the seams that the stroke passes along.
pub fn Stroke.trace_to(edit self, target: Corner) -> List<Seam> {
  var seams = List<Seam>()
  for next in @tip.steps_to(target) {
    if seam_along(@tip, next) is some(seam) { seams.push(seam) }
    @tip = next
    @has_moved = true
  }

  seams
}

fn try_crack(edit game: Game, seam: Seam) -> Refusal? {
  game.crack(seam) catch refusal { return refusal }
  none
}

// A tap mends the player's own crack, and otherwise makes one.
pub fn toggle(edit game: Game, seam: Seam) -> Refusal? {
  claim differ_only_in_cracks(game, old game)

  if not game.can_mend(seam) { return try_crack(edit game, seam) }
  game.mend(seam)
  none
}
