// Positions and directions in pixels, with y pointing down. Tracing and drawing are done in these,
// and the rules in exact Points.
import ../rules/geometry { Point, cloth_height, cloth_width, mat_height, mat_width }

pub const tenths = 10.0
pub const width: F64 = F64(mat_width)
pub const height: F64 = F64(mat_height)

pub data Vector { x: F64 = 0.0, y: F64 = 0.0 }
pub Vector is vector

pub fn xy(x: F64, y: F64) -> Vector { Vector { x, y } }

pub fn Vector.at_angle(angle: F64) -> Vector { xy(angle.cos(), angle.sin()) }

pub fn Vector.of(point: Point) -> Vector { xy(F64(point.x) / tenths, F64(point.y) / tenths) }

// The nearest point of the cloth.
pub fn Vector.point(self) -> Point {
  Point {
    x: (@x * tenths).round().to_int_clamped(0, cloth_width),
    y: (@y * tenths).round().to_int_clamped(0, cloth_height),
  }
}

pub fn Vector.snapped(self) -> Vector { Vector.of(@point()) }
pub fn Vector.is_on_canvas(self) -> Bool { 0.0 < @x < width and 0.0 < @y < height }

pub fn Vector.dot(self, other: Vector) -> F64 { @x * other.x + @y * other.y }
pub fn Vector.length(self) -> F64 { @dot(self).sqrt() }
pub fn Vector.distance_to(self, other: Vector) -> F64 { (other - self).length() }
pub fn Vector.angle(self) -> F64 { @y.atan2(@x) }
pub fn Vector.sideways(self) -> Vector { xy(-@y, @x) }
pub fn Vector.toward(self, other: Vector, share: F64) -> Vector { self + (other - self) * share }

// A vector of zero has no direction, and stays zero.
pub fn Vector.unit(self) -> Vector {
  length = @length()
  if length == 0.0 { self } else { self / length }
}

// A positive angle turns clockwise on the screen.
pub fn Vector.turned(self, angle: F64, about: Vector = Vector {}) -> Vector {
  if angle == 0.0 { return self }
  offset = self - about
  about + offset * angle.cos() + offset.sideways() * angle.sin()
}

pub fn Vector.distance_to_segment(self, from: Vector, to: Vector) -> F64 {
  span = to - from
  share = if from == to { 0.0 } else { ((self - from).dot(span) / span.dot(span)).clamp(0.0, 1.0) }
  @distance_to(from.toward(to, share))
}

pub fn mix(from: F64, to: F64, share: F64) -> F64 { from + (to - from) * share }

// Rises smoothly from 0 at `from` to 1 at `to`.
pub fn ramp(value: F64, from: F64, to: F64) -> F64 {
  share = ((value - from) / (to - from)).clamp(0.0, 1.0)
  share * share * (3.0 - 2.0 * share)
}
