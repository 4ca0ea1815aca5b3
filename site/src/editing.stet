// The chart that's in the editor, and everything that the player can do to it.
import extra/undo
import ./art/point { Point, center }
import ./brushes { Brush, Sweep }
import ./pointing { cursor_corner, nearest_corner, place_of }
import ./rules/design { Breath, Budget, Design, most_tides }
import ./rules/grid { Tide, columns, rows }
import ./rules/own_chart { Name, OwnChart }
import ./saved
import ./saving
import ./shelf

data Drag { pointer: Int, sweep: Sweep }

pub type Field = name | budget

// What's being typed in a field, and whether that has made a step of Undo.
pub data Typing { field: Field, text: Text, is_refused: Bool, is_step: Bool }

var opened = unfinished_chart()
pub var brush = Brush.ice
pub var cursor: Point? = none
pub var typing: Typing? = none
var drag: Drag? = none

// A step is the whole chart, so it brings back the par, the stars and the game too.
var history = undo.History<OwnChart>.new(max_steps: Size.largest())
var last_seen: OwnChart? = none  // As the last of those steps left it.

// There's none while the editor is closed. It closes if another tab deletes the chart.
pub live chart = if @opened is some(id) { shelf.get(id) } else { none }
pub live chart_id = if @chart is none { none } else { @opened }

// What's kept, plus a stroke that's under way.
pub live design = if @drag is some(drag) { some(drag.sweep.design) } else { @chart?.design }
pub live problem = @design?.problem()
pub live can_undo = @history.can_undo() and @chart is some(chart) and is_as_left(chart)

// The page opens in the editor if it was last on a chart that can't be played.
fn unfinished_chart() -> Text? {
  id = saved.progress.last_chart
  if shelf.get(id)?.design.problem() is none { none } else { id }
}

// Opening the chart that's already here isn't leaving, so it keeps each step of Undo.
pub fn open(id: Str) {
  if id == @opened { settle() } else { close() }
  @opened = id
  saved.record_chart_visit(id)
}

pub fn close() {
  settle()
  @opened = none
  @cursor = none
  @history.clear()
}

fn is_as_left(chart: OwnChart) -> Bool { @last_seen is some(left) and left.is_same_chart(chart) }

// Another tab's edit ends the history, since Undo would erase that too.
fn catch_up() -> (Text, OwnChart)? {
  id = try @opened
  kept = try shelf.fetch(id)
  if not is_as_left(kept) { @history.clear() }
  (id, kept)
}

fn save_edit(id: Str, change: fn(edit OwnChart)) {
  saving.change_chart(id, change)
  @last_seen = shelf.get(id)
}

// Keeps an edit as one step of Undo, or returns false if it changes nothing.
fn make(change: fn(edit OwnChart)) -> ignorable Bool {
  (id, before) = catch_up() else return false
  save_edit(id, change)
  if is_as_left(before) { return false }
  @history.record(before)
  true
}

pub fn undo_last() {
  settle()
  (id, latest) = catch_up() else return
  var before = latest
  if not @history.undo(edit before) { return }
  save_edit(id, kept => kept.revert(before))
}

// Brings whatever is under way to an end, before something else starts.
pub fn settle() {
  end_typing()
  if @drag.take() is some(drag) { make(chart => chart.redraw(drag.sweep.design)) }
}

// Each key's edit is kept at once, but replaces the one before it. So a whole name or number is one
// step, and one that's refused or typed back as it was costs nothing.
pub fn type_in(field: Field, text: Str) {
  if @typing is some(earlier) and earlier.field == field and earlier.is_step { undo_last() }
  settle()
  is_step = match field {
    :name => Name.of(text).map(name => make(kept => kept.name = name))
    :budget => budget_in(text).map(budget => adjust(it => it.budget = budget))
  }

  @typing = Typing { field, text, is_refused: is_step is none, is_step: is_step else false }
}

fn budget_in(text: Str) -> Budget? { Budget.of(try text.trim().parse_digits(10)) }

pub fn end_typing() { @typing = none }

fn adjust(change: fn(edit Design)) -> ignorable Bool {
  settle()
  make(kept => {
    var adjusted = copy kept.design
    change(edit adjusted)
    kept.redraw(adjusted)
  })
}

pub fn set_breath(breath: Breath) { adjust(it => it.breath = breath) }

// These three look at the tides again, since another tab may just have changed them.
pub fn set_tide(turn: Int, tide: Tide) {
  adjust(it => if turn < it.tides.size { it.tides[turn] = tide })
}

pub fn add_tide() {
  adjust(it => if it.tides.size < most_tides {
    it.tides.push(if it.tides.last() == :north { :east } else { :north })
  })
}

pub fn remove_tide() {
  adjust(it => if it.tides.size > 1 { it.tides.truncate(it.tides.size - 1) })
}

fn begin_sweep(place: Point) -> Sweep? {
  settle()
  (_, kept) = try catch_up()
  Sweep(kept.design, @brush, place)
}

pub fn choose_brush(chosen: Brush) {
  settle()
  @brush = chosen
}

// Only one pointer draws at a time, so a stray finger does nothing.
pub fn press(pointer: Int, place: Point) {
  if @drag is some(drag) and drag.pointer != pointer { return }
  @drag = Drag { pointer, sweep: begin_sweep(place) else return }
}

pub fn move(pointer: Int, place: Point) {
  @cursor = place
  if edit @drag is some(drag) and drag.pointer == pointer { drag.sweep.move_to(place) }
}

pub fn release(pointer: Int, place: Point) {
  if @drag?.pointer != pointer { return }
  if edit @drag is some(drag) { drag.sweep.release(place) }
  settle()
}

// The browser has taken the pointer for something else, so its stroke wasn't meant.
pub fn cancel(pointer: Int) {
  if @drag?.pointer == pointer { @drag = none }
}

pub fn hide_cursor() { @cursor = none }

// The keyboard's cursor starts at the pod. It keeps to corners or to cells, as the brush does.
fn cursor_after(dx: Int, dy: Int) -> Point? {
  pod = (try @design).pod
  if @brush.is_for_seams() {
    return place_of(cursor_corner(@cursor.map(nearest_corner), pod, dx, dy))
  }

  place = @cursor else center(pod)
  x = (place.x.floor() + F64(dx)).clamp(0.0, F64(columns - 1))
  y = (place.y.floor() + F64(dy)).clamp(0.0, F64(rows - 1))
  Point { x: x + 0.5, y: y + 0.5 }
}

pub fn step_cursor(way: Tide, is_drawing: Bool) { go(way.dx, way.dy, is_drawing) }

pub fn paint_at_cursor() { go(0, 0, true) }

fn go(dx: Int, dy: Int, is_drawing: Bool) {
  (from, to) = (cursor_after(0, 0) else return, cursor_after(dx, dy) else return)
  @cursor = to
  if not is_drawing { return }
  var sweep = begin_sweep(from) else return
  sweep.move_to(to)
  make(chart => chart.redraw(sweep.design))
}
