// One of the player's own charts, with all that's kept of it.
import json { Json }
import ./attempt { Attempt }
import ./design { Design, largest_budget }
import ./target { Target }
import ./win { Win, is_winnable }

pub const longest_name = 30

pub type Name = Text where 1 <= it.char_count() <= longest_name
type StarCount = Int where 0 <= it <= 3

// A win that has been played out, and the crack that it used.
pub data CheckedWin { win: Win, length: Int }

pub type OwnChart {
  pub name: Name,
  pub readonly design: Design,
  pub readonly best_win: CheckedWin?,  // It's kept even if the budget is now too low for it.
  pub readonly stars: StarCount,
  pub readonly game: Text,  // What `Attempt.to_text` wrote.
}
  // It's a win of this very map, breath and tides, and there are no stars without one.
  claim if @best_win is some(best) {
    best.win.length_on(@design.with_budget(largest_budget)) == best.length
  } else {
    @stars == 0
  }

pub fn OwnChart.new(name: Name, design: Design) -> OwnChart {
  OwnChart { name, design, best_win: none, stars: 0, game: "" }
}

// The best win, if the budget can pay for it. Only then does it give a par, a Hint or a link.
pub fn OwnChart.affordable_win(self) -> CheckedWin? {
  claim if result is some(best) { best.win.length_on(@design) == best.length }

  best = try @best_win
  if best.length <= @design.budget { best } else { none }
}

pub fn OwnChart.par(self) -> Int? { @affordable_win()?.length }

pub fn OwnChart.target(self) -> Target? {
  claim result?.par == @par()

  (try @affordable_win()).win.target_on(@design)
}

// Counts a win toward par, if legal play bears it out. It needn't be the player's.
pub fn OwnChart.learn(edit self, win: Win) {
  claim identical(self, OwnChart { ..old self, best_win: @best_win })
  claim if win.length_on(@design) is some(length) {
    @par() == min(length, old @par() else length)
  } else {
    identical(self, old self)
  }

  length = win.length_on(@design) else return
  if @best_win is some(best) and best.length <= length { return }
  @best_win = CheckedWin { win, length }
}

// `played` is the design that the game was on, which another tab may have edited since.
pub fn OwnChart.record_win(edit self, played: Design, win: Win) {
  claim if played != old @design { identical(self, old self) }
  claim @stars >= old @stars and @design == old @design and @name == old @name
  claim if played == @design and win.length_on(played) is some(used) {
    @target() is some(target)
      and target.par == min(used, old @par() else used)
      and @stars == max(old @stars, target.stars(used))
  }

  if played != @design { return }
  used = win.length_on(@design) else return
  @learn(win)
  @stars = max(@stars, (@target() else panic("it has a win now")).stars(used))
}

pub fn OwnChart.keep_game(edit self, played: Design, game: Str) {
  claim identical(
    self,
    if played == old @design { OwnChart { ..old self, game } } else { old self },
  )

  if played == @design { @game = game }
}

// Its kept game. This fails if the design can't be played.
pub fn OwnChart.resume(self) -> Attempt {
  claim if succeeds {
    result.game.drawn.size <= result.game.level.budget == @design.budget
  }

  Attempt.carry_over(@design.level(), @game)
}

pub fn OwnChart.is_in_progress(self) -> Bool {
  not @game.is_empty() and (@resume().game.is_in_progress() catch _ { false })
}

// A new budget costs nothing, and any other change costs all that has been played.
pub fn OwnChart.redraw(edit self, design: Design) {
  claim @design == design and @name == old @name
  claim if design == (old @design).with_budget(design.budget) {
    identical(self, OwnChart { ..old self, design })
  } else {
    @best_win is none and @stars == 0 and @game == ""
  }

  // Par stays if the budget can pay for it, and is never more than the budget.
  claim if design == (old @design).with_budget(design.budget) and old @best_win is some(best) {
    @affordable_win() == if best.length <= design.budget { some(best) } else { none }
  }

  if @design.differs_only_in_budget(design) {
    @design = design
  } else {
    self = OwnChart(copy @name, design)
  }
}

// Takes back one edit. Taking back a new name costs nothing that has been played since.
pub fn OwnChart.revert(edit self, before: OwnChart) {
  claim if before.design == old @design {
    identical(self, OwnChart { ..old self, name: before.name })
  } else {
    identical(self, before)
  }

  if before.design == @design { @name = before.name } else { self = before }
}

// Two tabs have each changed `base`. Mine couldn't be saved, and theirs was saved later.
pub fn OwnChart.merged(base: OwnChart, mine: OwnChart, theirs: OwnChart) -> OwnChart {
  // A map, breath or tides that they chose, or a star that they earned, is never taken away.
  claim if not theirs.design.differs_only_in_budget(base.design) or theirs.stars > base.stars {
    result.design.differs_only_in_budget(theirs.design) and result.stars >= theirs.stars
  } else {
    result.design.differs_only_in_budget(mine.design)
  }

  // The design that's kept has the most stars that either tab had on it, and no more.
  claim result.stars == max(
    if result.design.differs_only_in_budget(mine.design) { mine.stars } else { 0 },
    if result.design.differs_only_in_budget(theirs.design) { theirs.stars } else { 0 },
  )

  var chart = copy mine
  if theirs.design.differs_only_in_budget(mine.design) {
    if theirs.best_win is some(best) and best.length <= (mine.best_win?.length else best.length) {
      chart.best_win = best
    }

    chart.stars = max(mine.stars, theirs.stars)
    chart.game = newest(base.game, mine.game, theirs.game)
  } else if not theirs.design.differs_only_in_budget(base.design) or theirs.stars > base.stars {
    chart = theirs
  }

  chart.name = newest(base.name, mine.name, theirs.name)
  budget = newest(base.design.budget, mine.design.budget, theirs.design.budget)
  chart.redraw(chart.design.with_budget(budget))
  chart
}

fn newest<T: Equal + Copy>(base: T, mine: T, theirs: T) -> T {
  if theirs == base { mine } else { theirs }
}

pub fn OwnChart.is_same_chart(self, other: OwnChart) -> Bool {
  @name == other.name and @design == other.design
}

// Par isn't saved, so no text can give a chart one that its win doesn't bear out.
data Entry { name: Name, design: Design, win: Win?, stars: StarCount, game: Text }
Entry is Json { is_saved = true }

pub fn OwnChart.to_text(self) -> Text {
  claim if OwnChart.from_text(result) returns back { back == self }

  win = @best_win?.win
  json.encode(Entry { name: @name, design: @design, win, stars: @stars, game: @game })
}

// A false win costs only itself and its stars.
pub fn OwnChart.from_text(text: Str) -> OwnChart? {
  entry = try json.try_decode<Entry>(text)
  best_win = if entry.win is some(win) { checked(win, entry.design) } else { none }
  stars = if best_win is none { 0 } else { entry.stars }
  OwnChart { name: entry.name, design: entry.design, best_win, stars, game: entry.game }
}

// The budget is set aside, since a chart keeps its best win even while it can't pay for it.
fn checked(win: Win, design: Design) -> CheckedWin? {
  CheckedWin { win, length: try win.length_on(design.with_budget(largest_budget)) }
}

// This is only here to be proved. Undo brings back all that an edit dropped.
pub fn edited_and_undone(before: OwnChart, design: Design) -> OwnChart {
  claim identical(result, before)

  var chart = copy before
  chart.redraw(design)
  chart.revert(before)
  chart
}

pub proof fn par_can_be_reached(chart: OwnChart) {
  claim if chart.affordable_win() is some(best) {
    is_winnable(chart.design, best.length) and best.length <= chart.design.budget
  }
}
