// The canvas, with its pointer and its frames.
import browser
import ./art/point { Point }
import ./art/scene { Painter, Scene }
import ./play
import ./presses
import ./rules/grid { Tide, columns, rows }
import ./rules/hint { Hint }

const widest_canvas = 2048

pub view Board() {
  <canvas
    id="chart"
    role="application"
    tabindex="0"
    aria-label="Chart of the ice. The arrows move a cursor, and crack or mend while Shift is held."
    on.keydown={press_key(event)}
    on.blur={play.leave()}
    on.mount={await animate(element)}
    on.pointerdown={press_pointer(event)}
    on.pointermove={play.move(event.id, place_of(event))}
    on.pointerup={play.release(event.id, place_of(event))}
    on.pointercancel={play.cancel(event.id)}
    on.pointerleave={play.leave()}
  ></canvas>
  if play.hint is some(hint) { <p class="hint">{describe(hint)}</p> }
}

fn press_pointer(event: PointerEvent) {
  if presses.is_for_chart(event) { play.press(event.id, place_of(event)) }
}

pub table arrow(key: Str) -> Tide? {
  "ArrowUp"    => :north
  "ArrowRight" => :east
  "ArrowDown"  => :south
  "ArrowLeft"  => :west
  else         => none
}

fn press_key(event: KeyEvent) {
  if event.alt or event.ctrl or event.meta { return }
  way = arrow(event.key) else return
  event.prevent_default()
  play.step_cursor(way, is_cutting: event.shift)
}

fn describe(hint: Hint) -> Text {
  match hint {
    :cut(_) => "Cut along the dashed line."
    :run_tide => "Now let the tide run."
    :off_course => "The way we know won't work from here. Undo to see it."
  }
}

pub fn place_of(event: PointerEvent) -> Point {
  Point { x: event.x / event.width * F64(columns), y: event.y / event.height * F64(rows) }
}

pub fn pixel_width(canvas: HTMLCanvasElement) -> Int {
  (F64(canvas.client_width) * window.device_pixel_ratio).to_int_clamped(columns, widest_canvas)
}

fn current_scene() -> Scene {
  Scene {
    game: play.game,
    forecast: play.forecast,
    playback: play.playback,
    elapsed: play.elapsed,
    hint: if play.hint is some(:cut(seams)) { seams } else { [] },
    tip: play.tip,
  }
}

// A hidden tab gets no frames, so the gap is limited.
pub fn frame_seconds(last_frame: F64, now: F64) -> F64 { min(now - last_frame, 250.0) / 1000.0 }

fn animate(canvas: HTMLCanvasElement) {
  var painter = Painter(canvas, pixel_width(canvas), play.game.level.chart)
  var last_frame = await Window.next_frame()
  loop {
    now = await Window.next_frame()
    seconds = frame_seconds(last_frame, now)
    last_frame = now
    width = pixel_width(canvas)
    if painter.is_spent(width) or painter.chart != play.game.level.chart {
      painter = Painter(canvas, width, play.game.level.chart)
    }

    play.pass_time(seconds)
    scene = current_scene()
    painter.advance(scene, if Window.matches_media(play.reduced_motion) { 0.0 } else { seconds })
    painter.paint(scene)
  }
}
