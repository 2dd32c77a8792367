// The exact geometry that the rules are stated in. Lengths here are whole tenths of a pixel, so
// nothing is rounded.

// The mat's size, in whole pixels. style.css gives its canvases the same shape.
pub const mat_width = 1000
pub const mat_height = 800

// The same in tenths, since the cloth that's striped covers the mat.
pub const cloth_width = mat_width * 10
pub const cloth_height = mat_height * 10

// A stripe is a row of dabs of ink, and this is the farthest that one may be from the next.
pub const longest_step = 45

pub const widest_radius = 600

pub type Across = Int where 0 <= it <= cloth_width
pub type Down = Int where 0 <= it <= cloth_height
pub type Radius = Int where 0 <= it <= widest_radius

pub data Point { x: Across, y: Down }
pub data Disc { center: Point, radius: Radius }
pub data Segment { from: Point, to: Point }

// The piece of a line that runs from one of its points to the next.
pub fn span_of(line: [Point], at: Int) -> Segment {
  Segment { from: line[at], to: line[min(at + 1, line.size - 1)] }
}

pub fn square(n: Int) -> Int { n * n }

pub fn distance_squared(a: Point, b: Point) -> Int { square(a.x - b.x) + square(a.y - b.y) }

// Whether b is in the square that extends `reach` each way from a.
pub fn is_within(a: Point, b: Point, reach: Int) -> Bool {
  -reach <= a.x - b.x <= reach and -reach <= a.y - b.y <= reach
}

pub fn Disc.covers(self, point: Point) -> Bool {
  distance_squared(@center, point) <= square(@radius)
}

pub fn Disc.swallows(self, other: Disc) -> Bool {
  @radius >= other.radius
    and distance_squared(@center, other.center) <= square(@radius - other.radius)
}

// Ink also fills the waist between one dab and the next. This much to spare makes room for it.
pub const waist_allowance: Int = longest_step * longest_step / 2 + 1

// Whether two discs are apart, with a little to spare.
pub fn are_clear(a: Disc, b: Disc) -> Bool {
  distance_squared(a.center, b.center) > square(a.radius + b.radius) + waist_allowance
}

// Whether two segments have a point in common, even if that's only an end.
pub fn Segment.meets(self, other: Segment) -> Bool {
  ranges_overlap(@from.x, @to.x, other.from.x, other.to.x)
    and ranges_overlap(@from.y, @to.y, other.from.y, other.to.y)
    and @splits(other)
    and other.splits(self)
}

fn ranges_overlap(a: Int, b: Int, c: Int, d: Int) -> Bool {
  min(a, b) <= max(c, d) and min(c, d) <= max(a, b)
}

// Whether the endless line through this segment touches the other one.
fn Segment.splits(self, other: Segment) -> Bool {
  (first, second) = (@side_of(other.from), @side_of(other.to))
  min(first, second) <= 0 <= max(first, second)
}

// This is positive on one side of the segment's line, negative on the other, and zero on it.
pub fn Segment.side_of(self, point: Point) -> Int {
  (@to.x - @from.x) * (point.y - @from.y) - (@to.y - @from.y) * (point.x - @from.x)
}

// Two fractions from 0 to 1, over the same denominator.
pub data Shares { first: Size, second: Size, whole: Size }
  where first <= whole and second <= whole and whole > 0

// The point that's `part / whole` of the way along a segment, multiplied by `whole`.
pub spec fn along(segment: Segment, part: Int, whole: Int) -> (Int, Int) {
  (
    (whole - part) * segment.from.x + part * segment.to.x,
    (whole - part) * segment.from.y + part * segment.to.y,
  )
}

// `meets` misses no crossing.
pub proof fn segments_meet_at_a_common_point(a: Segment, b: Segment, shares: Shares) {
  spec first = shares.first
  spec second = shares.second
  spec whole = shares.whole
  claim if along(a, first, whole) == along(b, second, whole) { a.meets(b) }

  if along(a, first, whole) == along(b, second, whole) {
    a_blend_is_between(a.from.x, a.to.x, first, whole)
    a_blend_is_between(b.from.x, b.to.x, second, whole)
    a_blend_is_between(a.from.y, a.to.y, first, whole)
    a_blend_is_between(b.from.y, b.to.y, second, whole)
    prove ranges_overlap(a.from.x, a.to.x, b.from.x, b.to.x)
      and ranges_overlap(a.from.y, a.to.y, b.from.y, b.to.y)
    a_common_point_splits(a, b, first, second, whole)
    a_common_point_splits(b, a, second, first, whole)
  }
}

proof fn a_common_point_splits(a: Segment, b: Segment, first: Size, second: Size, whole: Size) {
  require second <= whole, whole > 0, along(a, first, whole) == along(b, second, whole)
  claim a.splits(b)

  a_blend_is_between(a.side_of(b.from), a.side_of(b.to), second, whole)
}

proof fn a_blend_is_between(from: Int, to: Int, part: Size, whole: Size) {
  require part <= whole
  claim whole * min(from, to) <= (whole - part) * from + part * to <= whole * max(from, to)
}

// Two discs that are clear of each other never cover the same point.
pub proof fn clear_discs_share_nothing(a: Disc, b: Disc, point: Point) {
  claim if are_clear(a, b) { not (a.covers(point) and b.covers(point)) }

  if a.covers(point) and b.covers(point) {
    (ax, ay) = (a.center.x - point.x, a.center.y - point.y)
    (bx, by) = (point.x - b.center.x, point.y - b.center.y)
    triangle_inequality(ax, ay, a.radius, bx, by, b.radius)
  }
}

pub proof fn triangle_inequality(ax: Int, ay: Int, a: Int, bx: Int, by: Int, b: Int) {
  require a >= 0, ax * ax + ay * ay <= a * a
  require b >= 0, bx * bx + by * by <= b * b
  claim (ax + bx) * (ax + bx) + (ay + by) * (ay + by) <= (a + b) * (a + b)

  spec dot = ax * bx + ay * by
  spec cross = ax * by - ay * bx

  // This is why the dot product is no more than the product of the two lengths.
  prove dot * dot + cross * cross == (ax * ax + ay * ay) * (bx * bx + by * by)
  products_keep_order(ax * ax + ay * ay, a * a, bx * bx + by * by, b * b)
  prove dot * dot <= (a * b) * (a * b)
  roots_keep_order(dot, a * b)
}

proof fn roots_keep_order(a: Int, b: Int) {
  require b >= 0, a * a <= b * b
  claim a <= b
}

proof fn products_keep_order(a: Int, over_a: Int, b: Int, over_b: Int) {
  require 0 <= a <= over_a, 0 <= b <= over_b
  claim a * b <= over_a * over_b
}

// Blend one dab into the next, in any proportions. If both are clear of a disc, then so is the ink
// that's between them. Every length is multiplied by `of_a + of_b`, to keep it whole.
pub proof fn ink_between_dabs_is_clear(a: Disc, b: Disc, other: Disc, of_a: Size, of_b: Size) {
  require of_a + of_b > 0
  require distance_squared(a.center, b.center) <= square(longest_step)
  require are_clear(a, other), are_clear(b, other)

  spec x = of_a * (a.center.x - other.center.x) + of_b * (b.center.x - other.center.x)
  spec y = of_a * (a.center.y - other.center.y) + of_b * (b.center.y - other.center.y)
  spec radii = of_a * (a.radius + other.radius) + of_b * (b.radius + other.radius)
  claim x * x + y * y > radii * radii

  spec a_spare = distance_squared(a.center, other.center) - square(a.radius + other.radius)
  spec b_spare = distance_squared(b.center, other.center) - square(b.radius + other.radius)
  spec waist = distance_squared(a.center, b.center) - square(a.radius - b.radius)

  // The blend has what its two ends have to spare, less a dip that's deepest halfway between them.
  prove x * x + y * y - radii * radii
    == (of_a + of_b) * (of_a * a_spare + of_b * b_spare) - of_a * of_b * waist
  spare_outweighs_waist(a_spare, b_spare, waist, of_a, of_b)
}

proof fn spare_outweighs_waist(a_spare: Int, b_spare: Int, waist: Int, of_a: Size, of_b: Size) {
  require of_a + of_b > 0
  require a_spare > waist_allowance, b_spare > waist_allowance, waist <= 2 * waist_allowance
  claim (of_a + of_b) * (of_a * a_spare + of_b * b_spare) > of_a * of_b * waist
}
