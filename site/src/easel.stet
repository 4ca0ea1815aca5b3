// The editor's chart on the canvas.
import browser
import ./art/scene { Draft, Painter }
import ./canvas { Canvas, Frame, animate }
import ./editing
import ./pointing { cell_under, nearest_corner }
import ./rules/design { Design }
import ./rules/forecast { Forecast }
import ./rules/game { Game }

pub view Easel(design: Design) {
  live chart = design.chart()
  live forecast = Forecast.of(Game(design.level())) catch _ { Forecast {} }

  fn current_draft() -> Draft {
    is_for_seams = editing.brush.is_for_seams()
    Draft {
      chart: @chart,
      pod: design.pod,
      tide: design.tides[0],
      forecast: @forecast,
      shows_start: editing.brush == :pod,
      cell: if not is_for_seams and editing.cursor is some(place) {
        cell_under(place)
      } else {
        none
      },
      tip: if is_for_seams { editing.cursor.map(nearest_corner) } else { none },
    }
  }

  fn paint(edit painter: Painter, frame: Frame) {
    painter.paint_draft(current_draft(), frame.motion)
  }

  <Canvas
    aria-label="Your chart. The arrows move a cursor, and use the brush while Shift is held."
    on.mount={await animate(element, () => @chart, paint)}
    on.press={editing.press(value.id, value.place)}
    on.move={editing.move(value.id, value.place)}
    on.release={editing.release(value.id, value.place)}
    on.cancel={editing.cancel(value.id)}
    on.leave={editing.hide_cursor()}
    on.arrow={editing.step_cursor(value.way, value.has_shift)}
    on.other_key={
      if value.key is " " | "Enter" {
        value.prevent_default()
        editing.paint_at_cursor()
      }
    }
  />
}
