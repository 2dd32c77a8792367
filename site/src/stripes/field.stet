// A number for each place on the cloth, which is kept at the corners of a mesh and blended between.
import ../rules/geometry { mat_height, mat_width }
import ../shapes/curves { distance_to_line }
import ../shapes/vector { Vector, height, mix, width, xy }

const mesh_pixels = 10
const mesh: F64 = F64(mesh_pixels)
const columns = mat_width / mesh_pixels + 1
const rows = mat_height / mesh_pixels + 1

pub data Field { values: List<F64> }

pub fn corners() -> List<Vector> {
  List.filled_by(columns * rows, at => corner(at % columns, at / columns))
}

fn corner(column: Int, row: Int) -> Vector { xy(F64(column) * mesh, F64(row) * mesh) }

pub fn Field.filled(value: F64) -> Field { Field { values: List.filled(columns * rows, value) } }

pub fn Field.at(self, place: Vector) -> F64 {
  (x, y) = (place.x.clamp(0.0, width) / mesh, place.y.clamp(0.0, height) / mesh)
  (column, row) = (x.to_int_clamped(0, columns - 2), y.to_int_clamped(0, rows - 2))
  first = row * columns + column
  upper = mix(@values[first], @values[first + 1], x - F64(column))
  lower = mix(@values[first + columns], @values[first + columns + 1], x - F64(column))
  mix(upper, lower, y - F64(row))
}

// Changes the values within reach of a line. `change` gets the old one, and its distance from the
// line.
pub fn Field.paint(edit self, line: [Vector], reach: F64, change: fn(F64, F64) -> F64) {
  (left, right) = span(line.map(point => point.x), reach, columns)
  (top, bottom) = span(line.map(point => point.y), reach, rows)
  for row in top..=bottom {
    for column in left..=right {
      distance = distance_to_line(corner(column, row), line)
      edit value = @values[row * columns + column]
      if distance <= reach { value = change(value, distance) }
    }
  }
}

fn span(positions: [F64], reach: F64, count: Int) -> (Int, Int) {
  low = (positions.min() else 0.0) - reach
  high = (positions.max() else 0.0) + reach
  ((low / mesh).to_int_clamped(0, count - 1), (high / mesh).to_int_clamped(0, count - 1))
}
