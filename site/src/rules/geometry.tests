fn segment(x1: Across, y1: Down, x2: Across, y2: Down) -> Segment {
  Segment { from: Point { x: x1, y: y1 }, to: Point { x: x2, y: y2 } }
}

fn disc(x: Across, y: Down, radius: Radius) -> Disc { Disc { center: Point { x, y }, radius } }

test "segments meet where they cross, touch or overlap" {
  expect segment(0, 0, 10, 10).meets(segment(0, 10, 10, 0))
  expect segment(0, 0, 10, 0).meets(segment(5, 0, 5, 9))
  expect segment(0, 0, 10, 0).meets(segment(8, 0, 20, 0))
}

test "segments don't meet if they're parallel, fall short or lie apart on one line" {
  expect not segment(0, 0, 10, 10).meets(segment(1, 0, 11, 10))
  expect not segment(0, 0, 10, 10).meets(segment(10, 0, 6, 5))
  expect not segment(0, 0, 10, 0).meets(segment(11, 0, 20, 0))
}

type Small = Int where 0 <= it <= 6

// This solves for where the two lines meet, as a fraction of the way along each.
test "meeting agrees with solving for the common point" (ends: [Small; 8]) {
  a = segment(ends[0], ends[1], ends[2], ends[3])
  b = segment(ends[4], ends[5], ends[6], ends[7])
  (ax, ay) = (a.to.x - a.from.x, a.to.y - a.from.y)
  (bx, by) = (b.to.x - b.from.x, b.to.y - b.from.y)
  (dx, dy) = (b.from.x - a.from.x, b.from.y - a.from.y)
  determinant = F64(ax * by - ay * bx)
  expect a.meets(b) == b.meets(a)
  if determinant == 0.0 { return }
  along_a = F64(dx * by - dy * bx) / determinant
  along_b = F64(dx * ay - dy * ax) / determinant
  expect a.meets(b) == (0.0 <= along_a <= 1.0 and 0.0 <= along_b <= 1.0)
}

test "discs are clear only with some room between them" {
  expect not are_clear(disc(0, 0, 50), disc(100, 0, 50))
  expect not are_clear(disc(0, 0, 50), disc(104, 0, 50))
  expect are_clear(disc(0, 0, 50), disc(105, 0, 50))
}

test "a disc covers its rim and nothing beyond" {
  expect disc(0, 0, 50).covers(Point { x: 30, y: 40 })
  expect not disc(0, 0, 50).covers(Point { x: 30, y: 41 })
}
