// The cloth under a stroke of a round brush, and a row of discs that covers all of it.
import ./geometry {
  Across, Disc, Point, Segment, along, distance_squared, span_of, square, triangle_inequality,
  widest_radius,
}

const disc_spacing = 80

// The discs are this much wider than the brush, which fills the notches between them.
const overhang = 10

// With a smaller brush, the notches would be deeper than that.
pub type Reach = Int where 120 <= it <= widest_radius - overhang

// A fraction from 0 to 1.
pub data Share { part: Size, whole: Size } where part <= whole and whole > 0

// Whether the point is within reach of the line, anywhere along it.
pub spec fn is_brushed(point: Point, line: [Point], reach: Reach) -> Bool {
  any at in 0..line.size {
    any share: Share { is_in_reach(point, span_of(line, at), share, reach) }
  }
}

// The brush is this share of the way along the span.
pub spec fn is_in_reach(point: Point, span: Segment, share: Share, reach: Int) -> Bool {
  opaque

  (x, y) = offset(point, span, share.part, share.whole)
  x * x + y * y <= (share.whole * reach) * (share.whole * reach)
}

// From the point to the place that's `part / whole` of the way along, multiplied by `whole`.
pub spec fn offset(point: Point, span: Segment, part: Int, whole: Int) -> (Int, Int) {
  (x, y) = along(span, part, whole)
  (x - whole * point.x, y - whole * point.y)
}

pub fn discs_along(line: [Point], reach: Reach) -> List<Disc> {
  claim every point: Point {
    if is_brushed(point, line, reach) {
      any disc in result { disc.covers(point) }
    }
  }

  var discs = List<Disc>()
  for at in 0..line.size {
    invariant every done in 0..at { are_over(discs, span_of(line, done), reach) }

    cover(edit discs, span_of(line, at), reach)
  }

  discs
}

spec fn are_over(discs: [Disc], span: Segment, reach: Reach) -> Bool {
  every point: Point, share: Share {
    if is_in_reach(point, span, share, reach) {
      any disc in discs { disc.covers(point) }
    }
  }
}

fn cover(edit discs: List<Disc>, span: Segment, reach: Reach) {
  claim are_over(discs, span, reach)
  claim every disc in old discs { discs.has(disc) }

  gaps = gap_count(span)
  for at in 0..=gaps {
    invariant every done in 0..at { discs.has(disc_at(span, done, gaps, reach)) }

    // A span begins where the last one ended.
    disc = disc_at(span, at, gaps, reach)
    if discs.last() != disc { discs.push(disc) }
  }

  prove every point: Point, share: Share {
    if is_in_reach(point, span, share, reach) {
      any disc in discs { disc.covers(point) }
    }
  } by {
    a_disc_covers_it(point, span, share, gaps, reach)
  }
}

// No span on the cloth needs more.
type Gaps = Int where 1 <= it <= 161

fn gap_count(span: Segment) -> Gaps {
  claim distance_squared(span.from, span.to) <= square(result * disc_spacing)

  var gaps: Gaps = 1
  while square(gaps * disc_spacing) < distance_squared(span.from, span.to) { gaps += 1 }
  gaps
}

fn disc_at(span: Segment, at: Int, gaps: Gaps, reach: Reach) -> Disc {
  require 0 <= at <= gaps

  x = rounded_blend(span.from.x, span.to.x, at, gaps)
  y = rounded_blend(span.from.y, span.to.y, at, gaps)
  Disc { center: Point { x, y }, radius: reach + overhang }
}

fn rounded_blend(from: Across, to: Across, at: Int, gaps: Gaps) -> Int {
  require 0 <= at <= gaps
  claim min(from, to) <= result <= max(from, to)
  claim -gaps <= gaps * result - ((gaps - at) * from + at * to) <= gaps

  ((gaps - at) * from + at * to + gaps / 2) / gaps
}

// Wherever the brush is, it's between two discs, and one of those covers the point.
proof fn a_disc_covers_it(point: Point, span: Segment, share: Share, gaps: Gaps, reach: Reach) {
  require is_in_reach(point, span, share, reach)
  require distance_squared(span.from, span.to) <= square(gaps * disc_spacing)
  claim any at in 0..=gaps { disc_at(span, at, gaps, reach).covers(point) }

  spec at = min(share.part * gaps / share.whole, gaps - 1)
  one_neighbor_is_near(point, span, share, at, gaps, reach)
  rounding_is_allowed_for(point, span, at, gaps, reach)
  rounding_is_allowed_for(point, span, at + 1, gaps, reach)
}

// Of the overhang, 8 is for the notch and 2 is for rounding the disc's center.
spec fn is_near_disc(point: Point, span: Segment, at: Int, gaps: Gaps, reach: Reach) -> Bool {
  opaque

  (x, y) = offset(point, span, at, gaps)
  x * x + y * y <= (gaps * (reach + 8)) * (gaps * (reach + 8))
}

proof fn one_neighbor_is_near(
  point: Point,
  span: Segment,
  share: Share,
  at: Int,
  gaps: Gaps,
  reach: Reach,
) {
  spec of_b = share.part * gaps - at * share.whole
  spec of_a = share.whole - of_b

  require of_a >= 0, of_b >= 0, is_in_reach(point, span, share, reach)
  require distance_squared(span.from, span.to) <= square(gaps * disc_spacing)

  claim is_near_disc(point, span, at, gaps, reach) or is_near_disc(point, span, at + 1, gaps, reach)

  (x, y) = offset(point, span, share.part, share.whole)
  (ax, ay) = offset(point, span, at, gaps)
  (bx, by) = offset(point, span, at + 1, gaps)
  (dx, dy) = (span.from.x - span.to.x, span.from.y - span.to.y)
  prove of_a * ax + of_b * bx == gaps * x and of_a * ay + of_b * by == gaps * y
  prove ax - bx == dx and ay - by == dy
  scaling_keeps_lengths_in_order(x, y, share.whole * reach, gaps)
  an_end_is_nearly_as_near(ax, ay, bx, by, of_a, of_b, gaps * reach, gaps * 40)
}

// If a blend of a and b is within `reach` of zero, and they're at most twice `half` apart, then one
// of them is within the hypotenuse of the two.
proof fn an_end_is_nearly_as_near(
  ax: Int,
  ay: Int,
  bx: Int,
  by: Int,
  of_a: Int,
  of_b: Int,
  reach: Int,
  half: Int,
) {
  spec whole = of_a + of_b
  spec x = of_a * ax + of_b * bx
  spec y = of_a * ay + of_b * by
  spec apart = (ax - bx) * (ax - bx) + (ay - by) * (ay - by)
  spec a = ax * ax + ay * ay
  spec b = bx * bx + by * by

  require of_a >= 0, of_b >= 0, whole > 0
  require x * x + y * y <= (whole * reach) * (whole * reach), apart <= 4 * (half * half)

  claim min(a, b) <= reach * reach + half * half

  // The blend's squared length is the blend of theirs, less a dip that's deepest halfway.
  prove x * x + y * y == whole * (of_a * a + of_b * b) - of_a * of_b * apart
  the_dip_is_shallow(a, b, apart, of_a, of_b, reach * reach, half * half)
}

proof fn the_dip_is_shallow(
  a: Int,
  b: Int,
  apart: Int,
  of_a: Int,
  of_b: Int,
  floor: Int,
  dip: Int,
) {
  spec whole = of_a + of_b

  require of_a >= 0, of_b >= 0, whole > 0, dip >= 0, apart <= 4 * dip
  require whole * (of_a * a + of_b * b) - of_a * of_b * apart <= whole * whole * floor

  claim min(a, b) <= floor + dip

  prove 4 * (of_a * of_b) <= whole * whole
}

proof fn rounding_is_allowed_for(point: Point, span: Segment, at: Int, gaps: Gaps, reach: Reach) {
  require 0 <= at <= gaps
  claim if is_near_disc(point, span, at, gaps, reach) {
    disc_at(span, at, gaps, reach).covers(point)
  }

  if is_near_disc(point, span, at, gaps, reach) {
    center = disc_at(span, at, gaps, reach).center
    (x, y) = offset(point, span, at, gaps)
    a_nudge_stays_in_reach(x, y, center.x - point.x, center.y - point.y, gaps, reach + 8)
  }
}

proof fn a_nudge_stays_in_reach(x: Int, y: Int, to_x: Int, to_y: Int, scale: Int, reach: Int) {
  spec dx = scale * to_x - x
  spec dy = scale * to_y - y

  require scale > 0, reach >= 0, -scale <= dx <= scale, -scale <= dy <= scale
  require x * x + y * y <= (scale * reach) * (scale * reach)

  claim to_x * to_x + to_y * to_y <= (reach + 2) * (reach + 2)

  triangle_inequality(x, y, scale * reach, dx, dy, 2 * scale)
}

proof fn scaling_keeps_lengths_in_order(x: Int, y: Int, length: Int, scale: Int) {
  require scale > 0
  claim (x * x + y * y <= length * length)
    == ((scale * x) * (scale * x) + (scale * y) * (scale * y)
      <= (scale * length) * (scale * length))
}
