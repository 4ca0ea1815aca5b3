import ../rules/grid { Cell, Tide }

// A place in the picture, measured in cells from its top left corner.
pub data Point { x: F64 = 0.0, y: F64 = 0.0 }
pub Point is vector

pub fn Point.length(self) -> F64 { @x.hypot(@y) }
pub fn Point.angle(self) -> F64 { @y.atan2(@x) }
pub fn Point.toward(self, other: Point, share: F64) -> Point { self + (other - self) * share }

pub fn polar(angle: F64, length: F64) -> Point { Point { x: angle.cos(), y: angle.sin() } * length }
pub fn center(cell: Cell) -> Point { Point { x: F64(cell.x) + 0.5, y: F64(cell.y) + 0.5 } }
pub fn flow(tide: Tide) -> Point { Point { x: F64(tide.dx), y: F64(tide.dy) } }

// A number from 0 to 1 that looks random, but is always the same for the same arguments.
pub fn noise(x: Int, y: Int, salt: Int) -> F64 {
  (F64(x * 127 + y * 311 + salt * 74).sin() * 43758.5453).floor_mod(1.0)
}

// A small offset of that kind, of up to `size` each way.
pub fn jitter(x: Int, y: Int, salt: Int, size: F64) -> Point {
  Point { x: noise(x, y, salt) - 0.5, y: noise(x, y, salt + 101) - 0.5 } * (2.0 * size)
}
