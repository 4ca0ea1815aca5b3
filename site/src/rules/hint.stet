// Hints come from a plan of what leaves on each tide, and are only given if following it would
// still win.
import ./game { Game }
import ./grid { Cell, Seam }
import ./level { cuts_to_free }

pub type Hint = cut(List<Seam>) | run_tide | off_course

pub fn hint_for(game: Game, plan: [List<Cell>]) -> Hint? {
  if game.outcome() != :playing { return none }

  // The player may have found a way of their own, and more crack would only cost them stars.
  if tides_alone_win(game) { return :run_tide }
  if not plan_wins(game, plan) { return :off_course }
  cuts = planned_cuts(game, plan)
  if cuts.is_empty() { :run_tide } else { :cut(cuts) }
}

pub fn tides_alone_win(take game: Game) -> Bool {
  while game.outcome() == :playing { _ = game.run_tide() }
  game.outcome() == :escaped
}

fn planned_cuts(game: Game, plan: [List<Cell>]) -> List<Seam> {
  cuts_to_free(game.chart, plan[game.turn])
}

fn plan_wins(take game: Game, plan: [List<Cell>]) -> Bool {
  while game.outcome() == :playing {
    for seam in planned_cuts(game, plan) {
      game.crack(seam) catch _ { return false }
    }

    _ = game.run_tide()
  }

  game.outcome() == :escaped
}
