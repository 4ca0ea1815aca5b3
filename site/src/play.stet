// The game that's being played, and everything that the player can do to it.
import ./art/point { Point }
import ./playback { Playback, reduced_motion }
import ./pointing { Gesture, cursor_corner, nearest_corner }
import ./rules/attempt { Attempt, Move }
import ./rules/design { Design }
import ./rules/forecast { Forecast }
import ./rules/game { Refusal }
import ./rules/grid { Corner, Seam, Tide, seam_along }
import ./rules/hint { hint_for }
import ./rules/levels { levels }
import ./rules/own_chart { OwnChart }
import ./rules/stroke { toggle }
import ./rules/win { Win }
import ./saved
import ./saving
import ./shelf
import ./sound

data Drag { pointer: Int, gesture: Gesture }

// One of the levels, or one of the player's charts as it was when it was opened.
type Puzzle = level(index: Int) | chart(id: Text, opened: OwnChart)

var puzzle = last_puzzle()
var attempt = resume(@puzzle)  // Its finished moves.
pub var game = @attempt.game  // That game, plus the cracks of a drag that's under way.
pub var refusal: Refusal? = none  // Why the last gesture left some ice whole.
pub var playback: Playback? = none  // The turn that's being shown. `game` is already past it.
pub var elapsed = 0.0  // Seconds of that playback.
pub var shows_hint = @puzzle == :level(0)  // The first level is the tutorial.
var earned_stars: Int? = none  // By the last move, against the par as it was then.
var drag: Drag? = none
var hovered: Corner? = none

pub live level_index = if @puzzle is :level(index) { some(index) } else { none }
pub live chart_id = if @puzzle is :chart(id, _) { some(id) } else { none }

// The chart that's being played, as it's kept now, unless another tab has redrawn or deleted it.
pub live own_chart = if @puzzle is :chart(id, opened)
    and shelf.get(id) is some(kept)
    and kept.design == opened.design {
  some(kept)
} else {
  none
}

pub live is_outdated = @chart_id is not none and @own_chart is none

pub live name = match @puzzle {
  :level(index) => levels[index].name
  :chart(_, opened) => @own_chart?.name else opened.name
}

// The par and the hints. Each move changes `own_chart`, so its win is picked out first, and is only
// played out again when that changes.
live own_win = @own_chart?.affordable_win()?.win

live target = match @puzzle {
  :level(index) => some(levels[index].target())
  :chart(_, opened) => @own_win?.target_on(opened.design)
}

// What the card shows if the game is won. A chart that another tab has changed has none.
pub live card_stars = @target?.card_stars(@game.drawn.size, @earned_stars, @own_chart?.stars)

// The figures wait for the picture, so that they don't give away how a turn ends.
pub live shown = if @playback is some(playback) { playback.before } else { @game }
pub live shown_target = if @playback is some(playback) { playback.target } else { @target }
pub live forecast = if @playback is none { Forecast.of(@game) } else { Forecast {} }
pub live can_act = @playback is none and @game.outcome() == :playing

pub live hint = if @shows_hint and @can_act and @target is some(target) {
  hint_for(@game, target.plan)
} else {
  none
}

pub live can_undo = @attempt.can_undo()
pub live is_untouched = @game.is_untouched()

pub live tip = if not @can_act {
  none
} else if @drag is some(drag) {
  some(drag.gesture.stroke.tip)
} else {
  @hovered
}

// A Game keeps its own rules, but this file could put the wrong one on show.
tested claim match @puzzle {
  :level(index) => @game.level.name == levels[index].name
  :chart(_, opened) => Design.of(@game.level) == opened.design
}

tested claim if @playback is some(playback) {
  playback.before.turn + 1 == @game.turn
    and playback.passage.route.first() == playback.before.pod
    and playback.passage.route.last() == @game.pod
    and playback.passage.slabs.same_as(playback.before.chart.ice.difference(@game.chart.ice))
}

tested claim if @drag is none {
  @game == @attempt.game
} else {
  @can_act and @attempt.game.turn == @game.turn and @game.drawn.has_all(@attempt.game.drawn)
}

// Only one pointer draws at a time, so a stray finger does nothing.
pub fn press(pointer: Int, place: Point) {
  if not @can_act { return }
  if @drag is some(drag) and drag.pointer != pointer { return }
  settle()
  @drag = Drag { pointer, gesture: Gesture(place) }
}

pub fn move(pointer: Int, place: Point) {
  @hovered = nearest_corner(place)
  if edit @drag is some(drag) and drag.pointer == pointer {
    corner = drag.gesture.next_corner(place) else return
    length = @game.drawn.size
    @refusal = drag.gesture.stroke.move_to(corner, edit @game) else @refusal
    if @game.drawn.size > length { sound.crack() }
  }
}

pub fn release(pointer: Int, place: Point) {
  if @drag?.pointer != pointer { return }
  if @drag?.gesture.tapped_seam(place) is some(seam) { tap(seam) }
  end_drag()
}

fn tap(seam: Seam) {
  @refusal = toggle(edit @game, seam)
  if @refusal is none and @game.drawn.has(seam) { sound.crack() }
}

// The browser has taken the pointer for something else, so its stroke wasn't meant.
pub fn cancel(pointer: Int) {
  if @drag is some(drag) and drag.pointer == pointer {
    @game = @attempt.game
    @drag = none
  }
}

pub fn step_cursor(way: Tide, is_cutting: Bool = false) {
  if not @can_act { return }
  settle()
  from = cursor_corner(@hovered, @game.pod, 0, 0)
  to = cursor_corner(@hovered, @game.pod, way.dx, way.dy)
  @hovered = to
  if is_cutting and seam_along(from, to) is some(seam) {
    tap(seam)
    finish_cracks()
  }
}

pub fn hide_cursor() { @hovered = none }

fn end_drag() {
  if @drag.take() is not none { finish_cracks() }
}

// All that a gesture did is one move. It may mend one seam or crack several, but never both.
fn finish_cracks() {
  mended = @attempt.game.drawn.difference(@game.drawn).keys()
  cracked = @game.drawn.difference(@attempt.game.drawn).keys()
  make(if mended is [seam] { :mend(seam) } else { :crack(cracked) })
}

fn make(move: Move) {
  if @attempt.make(move) { show_and_save() }
}

// Only a move may save, or a tab that had been idle would replace another tab's newer game.
fn show_and_save() {
  @earned_stars = none
  @game = @attempt.game
  match @puzzle {
    :level(_) => saving.save_level_game(@attempt)
    :chart(id, opened) =>
      saving.change_chart(id, chart => chart.keep_game(opened.design, @attempt.to_text()))
  }
}

fn record_win() {
  match @puzzle {
    :level(index) => saved.record_win(levels[index].name, @attempt.game.drawn.size)
    :chart(id, opened) =>
      shelf.change(id, chart => chart.record_win(opened.design, Win.of(@attempt)))
  }
}

// Brings whatever is under way to an end, before something else starts.
pub fn settle() {
  end_drag()
  @refusal = none
  @playback = none
}

pub fn run_tide() {
  if not @can_act { return }
  settle()
  (before, old_target) = (copy @game, copy @target)
  passage = @attempt.run_tide() else return

  // The stars are saved first, since a won game can't be resumed to earn them again.
  if @attempt.game.outcome() == :escaped { record_win() }
  show_and_save()
  if @game.outcome() == :escaped { @earned_stars = @target?.stars(@game.drawn.size) }
  sound.tide()
  @playback = Playback { before, passage, target: old_target }
  @elapsed = 0.0
  if Window.matches_media(reduced_motion) { end_playback() }
}

pub fn pass_time(seconds: F64) {
  if @playback is some(playback) {
    @elapsed += seconds
    if @elapsed >= playback.seconds() { end_playback() }
  }
}

fn end_playback() {
  ended = @playback.take() else return
  if ended.before.pod != @game.pod {
    sound.whistle(if @game.outcome() == :escaped { 7 } else { 2 })
  }
}

pub fn undo_last() {
  settle()
  if @attempt.undo() { show_and_save() }
}

// Starting over is a step like any other, so a slip can be undone.
pub fn start_over() {
  settle()
  make(:start_over)
}

pub fn toggle_hint() {
  if @shown_target is not none { @shows_hint = not @shows_hint }
}

pub fn open_level(index: Int) {
  open(:level(index))
  saved.record_visit(levels[index].name)
}

// The chart has to be one that can be played.
pub fn open_chart(id: Str, chart: OwnChart) {
  open(:chart(id, chart))
  saved.record_chart_visit(id)
}

fn open(next: Puzzle) {
  settle()
  @puzzle = next
  @earned_stars = none
  @attempt = resume(next)
  @game = @attempt.game
  @shows_hint = next == :level(0)
}

fn resume(chosen: Puzzle) -> Attempt {
  match chosen {
    :level(index) => saved.resume(levels[index])
    :chart(_, opened) => opened.resume() catch _ { panic("that chart can't be played") }
  }
}

fn last_puzzle() -> Puzzle {
  id = saved.progress.last_chart
  if shelf.get(id) is some(chart) and chart.design.problem() is none { return :chart(id, chart) }
  :level(saved.progress.last_index())
}
