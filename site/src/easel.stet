// The editor's canvas, with its pointer and its frames.
import browser
import ./art/scene { Draft, Painter }
import ./board { arrow, frame_seconds, pixel_width, place_of }
import ./editing
import ./play
import ./pointing { cell_under, nearest_corner }
import ./presses
import ./rules/design { Design }
import ./rules/forecast { Forecast }
import ./rules/game { Game }

pub view Easel(design: Design) {
  live chart = design.chart()
  live forecast = Forecast.of(Game(design.level())) catch _ { Forecast {} }

  fn current_draft() -> Draft {
    is_for_seams = editing.brush.is_for_seams()
    Draft {
      chart: @chart,
      pod: design.pod,
      tide: design.tides[0],
      forecast: @forecast,
      shows_start: editing.brush == :pod,
      cell: if not is_for_seams and editing.cursor is some(place) {
        cell_under(place)
      } else {
        none
      },
      tip: if is_for_seams { editing.cursor.map(nearest_corner) } else { none },
    }
  }

  fn animate(canvas: HTMLCanvasElement) {
    var painter = Painter(canvas, pixel_width(canvas), @chart)
    var last_frame = await Window.next_frame()
    loop {
      now = await Window.next_frame()
      seconds = frame_seconds(last_frame, now)
      last_frame = now
      width = pixel_width(canvas)
      if painter.is_spent(width) { painter = Painter(canvas, width, @chart) }
      is_still = Window.matches_media(play.reduced_motion)
      painter.paint_draft(current_draft(), if is_still { 0.0 } else { seconds })
    }
  }

  <canvas
    id="chart"
    role="application"
    tabindex="0"
    aria-label="Your chart. The arrows move a cursor, and use the brush while Shift is held."
    on.keydown={press_key(event)}
    on.blur={editing.leave()}
    on.mount={await animate(element)}
    on.pointerdown={press_pointer(event)}
    on.pointermove={editing.move(event.id, place_of(event))}
    on.pointerup={editing.release(event.id, place_of(event))}
    on.pointercancel={editing.cancel(event.id)}
    on.pointerleave={editing.leave()}
  ></canvas>
}

fn press_pointer(event: PointerEvent) {
  if presses.is_for_chart(event) { editing.press(event.id, place_of(event)) }
}

fn press_key(event: KeyEvent) {
  if event.alt or event.ctrl or event.meta { return }
  if event.key is " " | "Enter" {
    editing.paint_at_cursor()
  } else {
    editing.step_cursor(arrow(event.key) else return, event.shift)
  }

  event.prevent_default()
}
