// The canvas that both the game and the editor draw on, with its pointer, its keys and its frames.
import browser
import ./art/point { Point }
import ./art/scene { Painter }
import ./playback { reduced_motion }
import ./presses
import ./rules/chart { Chart }
import ./rules/grid { Tide, columns, rows }

const widest_canvas = 2048

pub data Pointer { id: Int, place: Point }
pub data Arrow { way: Tide, has_shift: Bool }

// No key is passed on while Alt, Ctrl or Meta is held.
pub view Canvas(
  on.press: Pointer,
  on.move: Pointer,
  on.release: Pointer,
  on.cancel: Pointer,
  on.leave,
  on.arrow: Arrow,
  on.other_key: KeyEvent,
  ...canvas,
) {
  fn press_key(event: KeyEvent) {
    if event.alt or event.ctrl or event.meta { return }
    way = arrow(event.key) else return on.other_key(event)
    event.prevent_default()
    on.arrow(Arrow { way, has_shift: event.shift })
  }

  <canvas
    id="chart"
    role="application"
    tabindex="0"
    on.keydown={press_key(event)}
    on.blur={on.leave()}
    on.pointerdown={if presses.is_for_chart(event) { on.press(pointer_of(event)) }}
    on.pointermove={on.move(pointer_of(event))}
    on.pointerup={on.release(pointer_of(event))}
    on.pointercancel={on.cancel(pointer_of(event))}
    on.pointerleave={on.leave()}
    ...
  ></canvas>
}

table arrow(key: Str) -> Tide? {
  "ArrowUp"    => :north
  "ArrowRight" => :east
  "ArrowDown"  => :south
  "ArrowLeft"  => :west
  else         => none
}

fn pointer_of(event: PointerEvent) -> Pointer {
  (across, down) = (event.x / event.width, event.y / event.height)
  Pointer { id: event.id, place: Point { x: across * F64(columns), y: down * F64(rows) } }
}

// `motion` is how many of those seconds the whales and the water should move on by.
pub data Frame { seconds: F64, motion: F64 }

// Paints each frame, with a new painter of `chart` whenever the canvas has been resized or wiped.
pub fn animate(canvas: HTMLCanvasElement, chart: fn() -> Chart, paint: fn(edit Painter, Frame)) {
  var painter = Painter(canvas, pixel_width(canvas), chart())
  var last_frame = await Window.next_frame()
  loop {
    now = await Window.next_frame()

    // A hidden tab gets no frames, so the gap is limited.
    seconds = min(now - last_frame, 250.0) / 1000.0
    last_frame = now
    width = pixel_width(canvas)
    if painter.is_spent(width) { painter = Painter(canvas, width, chart()) }
    motion = if Window.matches_media(reduced_motion) { 0.0 } else { seconds }
    paint(edit painter, Frame { seconds, motion })
  }
}

fn pixel_width(canvas: HTMLCanvasElement) -> Int {
  (F64(canvas.client_width) * window.device_pixel_ratio).to_int_clamped(columns, widest_canvas)
}
