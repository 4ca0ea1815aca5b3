// The editor's brushes, and what one press of a pointer does with them.
import ./art/point { Point }
import ./pointing { Gesture, cell_under }
import ./rules/design { Design, Ground }
import ./rules/grid { Seam }

pub table Brush | label: Str    | ground: Ground? {
  land          | "Land"        | :land
  shoal         | "Shoal"       | :shoal
  sea           | "Sea"         | :sea
  water         | "Open water"  | :water
  ice           | "Ice"         | :ice
  ridge         | "Ridge"       | :ridge
  pod           | "Pod"         | none
  crack         | "Old crack"   | none
  eraser        | "Erase crack" | none
}

pub fn Brush.is_for_seams(self) -> Bool { self is :crack | :eraser }

// A quick pointer jumps, so its path is tried at steps this short, in cells.
const step_length = 0.1

// A stroke of a brush, with the design as it has left it so far.
pub type Sweep { pub readonly design: Design, brush: Brush, gesture: Gesture, place: Point }

pub fn Sweep.new(design: Design, brush: Brush, place: Point) -> Sweep {
  var sweep = Sweep { design, brush, gesture: Gesture(place), place }
  if not brush.is_for_seams() { sweep.touch(place) }
  sweep
}

pub fn Sweep.move_to(edit self, place: Point) {
  if not @brush.is_for_seams() {
    steps = ((place - @place).length() / step_length).to_int_clamped() + 1
    for step in 1..=steps { @touch(@place.toward(place, F64(step) / F64(steps))) }
  } else if @gesture.next_corner(place) is some(corner) {
    for seam in @gesture.stroke.trace_to(corner) { @mark(seam) }
  }

  @place = place
}

pub fn Sweep.release(edit self, place: Point) {
  if @brush.is_for_seams() and @gesture.tapped_seam(place) is some(seam) { @mark(seam) }
}

fn Sweep.touch(edit self, place: Point) {
  cell = cell_under(place) else return
  match @brush.ground {
    some(ground) => if @design.ground(cell) != ground { @design.paint(cell, ground) }
    none => @design.pod = cell
  }
}

fn Sweep.mark(edit self, seam: Seam) { @design.set_crack(seam.number(), @brush == :crack) }
