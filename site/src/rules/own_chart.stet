// One of the player's own charts, with all that's kept of it.
import json { Json }
import ./attempt { Attempt }
import ./design { Design, largest_budget }
import ./target { Target }
import ./win { Win, is_winnable }

pub const longest_name = 30

pub type Name = Text where 1 <= it.char_count() <= longest_name
type StarCount = Int where 0 <= it <= 3

pub data Best { win: Win, par: Int }

pub type OwnChart {
  pub name: Name,
  pub readonly design: Design,
  pub readonly shortest: Best?,  // The best known win, even if the budget is now too low for it.
  pub readonly stars: StarCount,
  pub readonly game: Text,  // What `Attempt.to_text` wrote.
}
  // It's a win of this very map, breath and tides, and there are no stars without one.
  claim if @shortest is some(best) {
    best.win.length_on(@design.with_budget(largest_budget)) == best.par
  } else {
    @stars == 0
  }

pub fn OwnChart.new(name: Name, design: Design) -> OwnChart {
  OwnChart { name, design, shortest: none, stars: 0, game: "" }
}

// The win that sets par. One that the budget can't pay for waits until it can.
pub fn OwnChart.best(self) -> Best? {
  claim if result is some(best) { best.win.length_on(@design) == best.par }

  best = try @shortest
  if best.par <= @design.budget { best } else { none }
}

pub fn OwnChart.target(self) -> Target? {
  claim result?.par == @best()?.par

  (try @best()).win.target_on(@design)
}

// Counts a win toward par, if legal play bears it out. It needn't be the player's.
pub fn OwnChart.learn(edit self, win: Win) {
  claim identical(self, OwnChart { ..old self, shortest: @shortest })
  claim if win.length_on(@design) is some(length) {
    @best()?.par == min(length, old @best()?.par else length)
  } else {
    identical(self, old self)
  }

  length = win.length_on(@design) else return
  if @shortest is some(best) and best.par <= length { return }
  @shortest = Best { win, par: length }
}

// `played` is the design that the game was on, which another tab may have edited since.
pub fn OwnChart.record_win(edit self, played: Design, win: Win) {
  claim if played != old @design { identical(self, old self) }
  claim @stars >= old @stars and @design == old @design and @name == old @name
  claim if played == @design and win.length_on(played) is some(used) {
    @target() is some(target)
      and target.par == min(used, old @best()?.par else used)
      and @stars == max(old @stars, target.stars(used))
  }

  if played != @design { return }
  used = win.length_on(@design) else return
  @learn(win)
  @stars = max(@stars, (@target() else panic("it has a win now")).stars(used))
}

pub fn OwnChart.keep_game(edit self, played: Design, game: Str) {
  claim identical(
    self,
    if played == old @design { OwnChart { ..old self, game } } else { old self },
  )

  if played == @design { @game = game }
}

// Its kept game. This fails if the design can't be played.
pub fn OwnChart.resume(self) -> Attempt {
  claim if succeeds {
    result.game.drawn.size <= result.game.level.budget == @design.budget
  }

  Attempt.carry_over(@design.level(), @game)
}

pub fn OwnChart.is_in_progress(self) -> Bool {
  not @game.is_empty() and (@resume().game.is_in_progress() catch _ { false })
}

// A new budget costs nothing, and any other change costs all that has been played.
pub fn OwnChart.redraw(edit self, design: Design) {
  claim @design == design and @name == old @name
  claim if design == (old @design).with_budget(design.budget) {
    identical(self, OwnChart { ..old self, design })
  } else {
    @shortest is none and @stars == 0 and @game == ""
  }

  // Par stays if the budget can pay for it, and is never more than the budget.
  claim if design == (old @design).with_budget(design.budget) and old @shortest is some(best) {
    @best() == if best.par <= design.budget { some(best) } else { none }
  }

  if design == @design.with_budget(design.budget) {
    @design = design
  } else {
    self = OwnChart(copy @name, design)
  }
}

// Takes back one edit. Taking back a new name costs nothing that has been played since.
pub fn OwnChart.revert(edit self, before: OwnChart) {
  claim if before.design == old @design {
    identical(self, OwnChart { ..old self, name: before.name })
  } else {
    identical(self, before)
  }

  if before.design == @design { @name = before.name } else { self = before }
}

// Whether the two have the same map, breath and tides, so that a win of one is a win of the other.
fn OwnChart.has_map_of(self, other: OwnChart) -> Bool {
  @design.with_budget(largest_budget) == other.design.with_budget(largest_budget)
}

// Two tabs have each changed `base`. Mine couldn't be saved, and theirs was saved later.
pub fn OwnChart.merged(base: OwnChart, mine: OwnChart, theirs: OwnChart) -> OwnChart {
  // A map that they drew or a star that they earned is never taken away.
  claim if not theirs.has_map_of(base) or theirs.stars > base.stars {
    result.has_map_of(theirs) and result.stars >= theirs.stars
  } else {
    result.has_map_of(mine)
  }

  // The map that's kept has the most stars that either tab had on it, and no more.
  claim result.stars == max(
    if result.has_map_of(mine) { mine.stars } else { 0 },
    if result.has_map_of(theirs) { theirs.stars } else { 0 },
  )

  var chart = copy mine
  if theirs.has_map_of(mine) {
    if theirs.shortest is some(best) and best.par <= (mine.shortest?.par else best.par) {
      chart.shortest = best
    }

    chart.stars = max(mine.stars, theirs.stars)
    chart.game = newest(base.game, mine.game, theirs.game)
  } else if not theirs.has_map_of(base) or theirs.stars > base.stars {
    chart = theirs
  }

  chart.name = newest(base.name, mine.name, theirs.name)
  budget = newest(base.design.budget, mine.design.budget, theirs.design.budget)
  chart.redraw(chart.design.with_budget(budget))
  chart
}

fn newest<T: Equal + Copy>(base: T, mine: T, theirs: T) -> T {
  if theirs == base { mine } else { theirs }
}

pub fn OwnChart.is_same_chart(self, other: OwnChart) -> Bool {
  @name == other.name and @design == other.design
}

// Par isn't saved, so no text can give a chart one that its win doesn't bear out.
data Entry { name: Name, design: Design, win: Win?, stars: StarCount, game: Text }
Entry is Json { is_saved = true }

pub fn OwnChart.to_text(self) -> Text {
  claim if OwnChart.from_text(result) returns back { back == self }

  win = @shortest?.win
  json.encode(Entry { name: @name, design: @design, win, stars: @stars, game: @game })
}

// A false win costs only itself and its stars.
pub fn OwnChart.from_text(text: Str) -> OwnChart? {
  entry = try json.try_decode<Entry>(text)
  var chart = OwnChart(entry.name, entry.design.with_budget(largest_budget))
  if entry.win is some(win) { chart.learn(win) }
  if chart.shortest is not none { chart.stars = entry.stars }
  chart.game = entry.game
  chart.redraw(entry.design)
  chart
}

// This is only here to be proved. Undo brings back all that an edit dropped.
pub fn edited_and_undone(before: OwnChart, design: Design) -> OwnChart {
  claim identical(result, before)

  var chart = copy before
  chart.redraw(design)
  chart.revert(before)
  chart
}

pub proof fn par_can_be_reached(chart: OwnChart) {
  claim if chart.best() is some(best) {
    is_winnable(chart.design, best.par) and best.par <= chart.design.budget
  }
}
