// What a pointer at some place on the chart is pointing at.
import ./art/point { Point }
import ./rules/grid { Cell, Corner, Seam, cell_at, columns, rows, seam_along }
import ./rules/stroke { Stroke }

// A stroke waits until the pointer is this near to a corner, so a shaky hand doesn't zigzag.
const snap_distance = 0.42

// But it never falls further behind than this, or it would catch up by a way that the pointer
// hadn't taken.
const longest_lag = 1.2

// A finger slips a little as it taps. The middle of a seam is so near to both of its corners that
// this would otherwise make a stroke.
const tap_slip = 0.3

// One press of a pointer, which may turn out to be a stroke or a tap.
pub data Gesture { start: Point, stroke: Stroke }

pub fn Gesture.new(start: Point) -> Gesture {
  Gesture { start, stroke: Stroke(nearest_corner(start)) }
}

// Where the stroke should go now that the pointer is here, unless it should stay where it is.
pub fn Gesture.next_corner(self, place: Point) -> Corner? {
  if not @stroke.has_moved and (place - @start).length() < tap_slip { return none }
  is_lagging = offset_from(@stroke.tip, place).length() > longest_lag
  corner = if is_lagging { nearest_corner(place) } else { try snapped_corner(place) }
  if corner == @stroke.tip { none } else { corner }
}

// A press that never reached a second corner is a tap on the seam that's nearest its middle.
pub fn Gesture.tapped_seam(self, released_at: Point) -> Seam? {
  if @stroke.has_moved { none } else { nearest_seam(@start.toward(released_at, 0.5)) }
}

pub fn cell_under(place: Point) -> Cell? {
  cell_at(place.x.floor().to_int_clamped(), place.y.floor().to_int_clamped())
}

pub fn nearest_corner(place: Point) -> Corner {
  Corner {
    x: place.x.round().to_int_clamped(0, columns),
    y: place.y.round().to_int_clamped(0, rows),
  }
}

// Where the keyboard's cursor is after this step. It starts beside the pod, and stops at the edge.
pub fn cursor_corner(cursor: Corner?, pod: Cell, dx: Int, dy: Int) -> Corner {
  from = cursor else Corner { x: pod.x, y: pod.y }
  Corner { x: (from.x + dx).clamp(0, columns), y: (from.y + dy).clamp(0, rows) }
}

pub fn place_of(corner: Corner) -> Point { Point { x: F64(corner.x), y: F64(corner.y) } }

fn offset_from(corner: Corner, place: Point) -> Point { place - place_of(corner) }

fn snapped_corner(place: Point) -> Corner? {
  corner = nearest_corner(place)
  if offset_from(corner, place).length() <= snap_distance { corner } else { none }
}

fn nearest_seam(place: Point) -> Seam? {
  corner = nearest_corner(place)
  offset = offset_from(corner, place)
  if offset.x.abs() > offset.y.abs() {
    seam_along(corner, Corner { ..corner, x: corner.x + if offset.x > 0.0 { 1 } else { -1 } })
  } else {
    seam_along(corner, Corner { ..corner, y: corner.y + if offset.y > 0.0 { 1 } else { -1 } })
  }
}

expect snapped_corner(Point { x: 3.2, y: 4.9 }) == Corner { x: 3, y: 5 }
expect snapped_corner(Point { x: 3.5, y: 4.9 }) is none

expect nearest_seam(Point { x: 3.6, y: 4.9 })?.ends()
  == (Corner { x: 3, y: 5 }, Corner { x: 4, y: 5 })

expect nearest_seam(Point { x: 3.1, y: 4.3 })?.ends()
  == (Corner { x: 3, y: 4 }, Corner { x: 3, y: 5 })
