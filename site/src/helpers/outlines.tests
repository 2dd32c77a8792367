// Measuring the shapes that are drawn.
import math { pi }
import ../rules/stripe { Dab }
import ../shapes/curves { Bounds, is_inside }
import ../shapes/vector { Vector, tenths }

pub fn closed(line: [Vector]) -> List<Vector> { line + line[..1] }

// A canvas and an SVG both fill a place if the outline goes round it at all. This adds up the
// angles that are seen from there, so it shares nothing with `is_inside`.
pub fn is_filled(place: Vector, outline: [Vector]) -> Bool {
  var turned = 0.0
  for at, corner in outline {
    (from, to) = (corner - place, outline[(at + 1) % outline.size] - place)
    turned += from.sideways().dot(to).atan2(from.dot(to))
  }

  turned.abs() > pi
}

// Whether a corner of the first outline is inside the second.
pub fn pokes_into(a: [Vector], b: [Vector]) -> Bool {
  (xs, ys) = (b.map(corner => corner.x), b.map(corner => corner.y))
  (left, right, top, bottom) =
    (xs.min() else 0.0, xs.max() else 0.0, ys.min() else 0.0, ys.max() else 0.0)
  a.any(corner => left <= corner.x <= right and top <= corner.y <= bottom and is_inside(corner, b))
}

// Two corners of the band that are on the dab's rim, straight across from each other.
pub fn corners_across(dab: Dab, band: [Vector]) -> List<Vector>? {
  (center, radius) = (Vector.of(dab.ink.center), F64(dab.ink.radius) / tenths)
  on_the_rim = band.filter(corner => (corner.distance_to(center) - radius).abs() < 0.001)
  for corner in on_the_rim {
    other = on_the_rim.first_where(other => corner.toward(other, 0.5).distance_to(center) < 0.001)
    if other is some(across) { return [corner, across] }
  }

  none
}

// The bands that come near a place are quick to pick out.
pub data Inking { bands: List<(Bounds, List<Vector>)> }

pub fn Inking.of(bands: [List<Vector>]) -> Inking {
  Inking { bands: bands.map(band => (Bounds.around(band), band)) }
}

pub fn Inking.has(self, place: Vector) -> Bool {
  @bands.any(((box, band)) => {
    box.low.x <= place.x <= box.high.x
      and box.low.y <= place.y <= box.high.y
      and is_inside(place, band)
  })
}
