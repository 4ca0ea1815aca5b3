// Whatever is pressed may go or move at the first half of a double click, and leave the chart in
// its place. The second half was meant for it too, and mustn't draw.
import browser
import ./art/point { Point }

// Two presses that are this close are the halves of a double click.
const double_click_ms = 500.0
const double_click_pixels = 24.0

data Press { target: Element, place: Point, time_stamp: F64 }

var last_off_chart: Press? = none

// This hears the whole page, so no button, dialog or message has to tell of its own presses.
pub fn listen() {
  document.on_pointerdown(event => note(event), capture: true)
  document.on_pointerup(event => note(event), capture: true)
}

fn note(event: browser.PointerEvent) {
  target = event.target?.as<Element>() else return
  if target.id == "chart" { return }
  place = Point { x: event.client_x, y: event.client_y }

  // In a page test, the browser's own event isn't stamped by the page's clock.
  @last_off_chart = Press { target, place, time_stamp: window.performance.now() }
}

// Whether a press on the chart is meant for it. Even a quick one is, if it's elsewhere, or if what
// was last pressed is still in its place.
pub fn is_for_chart(event: PointerEvent) -> Bool {
  if event.button != 0 { return false }
  last = @last_off_chart else return true
  event.time_stamp - last.time_stamp >= double_click_ms
    or (Point { x: event.client_x, y: event.client_y } - last.place).length() >= double_click_pixels
    or document.element_from_point(last.place.x, last.place.y) == last.target
}
