// The game that's being played, and everything that the player can do to it.
import extra/undo
import ./art/point { Point }
import ./pointing { nearest_corner, nearest_seam, snapped_corner }
import ./rules/forecast { Forecast }
import ./rules/game { Game, Refusal }
import ./rules/grid { Corner }
import ./rules/levels { levels }
import ./rules/stroke { Stroke, toggle }

// `before` is kept so that the whole drag is one step of Undo.
data Drag { pointer: Int, stroke: Stroke, before: Game }

pub var game = Game(levels[0])
pub var refusal: Refusal? = none  // Why the last seam that was tried didn't crack.
var history = undo.History<Game>.new()
var drag: Drag? = none
var hovered: Corner? = none

pub live forecast = Forecast.of(@game)
pub live can_undo = @history.can_undo()
pub live is_untouched = @game.turn == 0 and @game.drawn.is_empty()
pub live tip = if @drag is some(drag) { some(drag.stroke.tip) } else { @hovered }

// Only one pointer draws at a time, so a stray finger does nothing.
pub fn press(pointer: Int, place: Point) {
  if @drag is some(drag) and drag.pointer != pointer { return }
  settle()
  @drag = Drag { pointer, stroke: Stroke(nearest_corner(place)), before: @game }
}

pub fn move(pointer: Int, place: Point) {
  @hovered = nearest_corner(place)
  if edit @drag is some(drag) and drag.pointer == pointer {
    corner = snapped_corner(place) else return
    if corner != drag.stroke.tip { @refusal = drag.stroke.move_to(corner, edit @game) }
  }
}

// A press that never reached a second corner is a tap on the nearest seam.
pub fn release(pointer: Int, place: Point) {
  if @drag?.pointer != pointer { return }
  if @drag?.stroke.has_moved == false and nearest_seam(place) is some(seam) {
    @refusal = toggle(edit @game, seam)
  }

  end_drag()
}

// The browser has taken the pointer for something else, so its stroke wasn't meant.
pub fn cancel(pointer: Int) {
  if @drag is some(drag) and drag.pointer == pointer {
    @game = drag.before
    @drag = none
  }
}

pub fn leave() { @hovered = none }

fn end_drag() {
  if @drag.take() is some(ended) and not ended.before.drawn.same_as(@game.drawn) {
    @history.record(ended.before)
  }
}

// Brings whatever is under way to an end, before something else starts.
fn settle() {
  end_drag()
  @refusal = none
}

pub fn run_tide() {
  settle()
  before = copy @game
  if @game.run_tide() is not none { @history.record(before) }
}

pub fn undo_last() {
  settle()
  @history.undo(edit @game)
}

// Starting over is a step like any other, so a slip can be undone.
pub fn start_over() {
  settle()
  if @is_untouched { return }
  @history.record(@game)
  @game = Game(@game.level)
}
