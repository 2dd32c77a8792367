// Smooth curves, as lists of points that are close together.
import ./vector { Vector, xy }

const points_per_span = 6

// Reads points that are written as "10,20 30,40". It's for the drawings in the source.
pub fn points(text: Str) -> List<Vector> {
  text.words().list().map(word => {
    (x, y) = word.cut(',')
    xy(number(x), number(y else ""))
  })
}

fn number(text: Str) -> F64 {
  text.to_float() else panic("a drawing has a point that isn't x,y")
}

// A curve through the points. One that's written twice is a sharp corner.
pub fn curve(text: Str) -> List<Vector> { smoothed(points(text)) }

// The Catmull-Rom spline through the knots.
pub fn smoothed(knots: [Vector]) -> List<Vector> {
  var line = List<Vector>()
  for at in 0..knots.size - 1 {
    (from, to) = (knots[at], knots[at + 1])
    if from == to { continue }
    leaving = (to - knots[max(at - 1, 0)]) / 2.0
    arriving = (knots[min(at + 2, knots.size - 1)] - from) / 2.0
    for part in 0..points_per_span {
      t = F64(part) / F64(points_per_span)
      bulge = (leaving * (1.0 - t) - arriving * t) * (t * (1.0 - t))
      line.push(from.toward(to, t * t * (3.0 - 2.0 * t)) + bulge)
    }
  }

  if knots.last() is some(end) { line.push(end) }
  line
}

// The same line with its points spread evenly, at most `step` apart. Both of its ends are kept.
pub fn resampled(line: [Vector], step: F64) -> List<Vector> {
  first = line.first() else return []
  length = length_of(line)
  count = (length / step).ceil().to_int_clamped(0, 1_000_000)
  var spread: List<Vector> = [first], covered = 0.0
  for at in 1..line.size {
    span = line[at - 1].distance_to(line[at])
    while spread.size < count {
      wanted = length * F64(spread.size) / F64(count)
      if wanted >= covered + span { break }
      spread.push(line[at - 1].toward(line[at], (wanted - covered) / span))
    }

    covered += span
  }

  if count > 0 { spread.push(line[line.size - 1]) }
  spread
}

pub fn length_of(line: [Vector]) -> F64 {
  var length = 0.0
  for at in 1..line.size { length += line[at - 1].distance_to(line[at]) }
  length
}

// The way that the line runs at one of its points.
pub fn heading_at(line: [Vector], at: Int) -> Vector {
  (line[min(at + 1, line.size - 1)] - line[max(at - 1, 0)]).unit()
}

pub fn distance_to_line(point: Vector, line: [Vector]) -> F64 {
  var least = F64.infinity()
  for at in 0..line.size {
    least = min(least, point.distance_to_segment(line[max(at - 1, 0)], line[at]))
  }

  least
}

// Whether a canvas or an SVG would fill this point. They do if the outline goes round it at all,
// even twice, as where a stripe overlaps itself in a tight turn.
pub fn is_inside(point: Vector, outline: [Vector]) -> Bool {
  var times_round = 0
  for at, to in outline {
    from = outline[(at + outline.size - 1) % outline.size]
    if (from.y > point.y) == (to.y > point.y) { continue }
    if from.toward(to, (point.y - from.y) / (to.y - from.y)).x > point.x {
      times_round += if to.y > from.y { 1 } else { -1 }
    }
  }

  times_round != 0
}

// The smallest upright box that holds some points.
pub data Bounds { low: Vector, high: Vector }

pub fn Bounds.around(line: [Vector]) -> Bounds {
  var low = line[0], high = line[0]
  for point in line {
    low = xy(min(low.x, point.x), min(low.y, point.y))
    high = xy(max(high.x, point.x), max(high.y, point.y))
  }

  Bounds { low, high }
}

pub fn Bounds.size(self) -> Vector { @high - @low }
