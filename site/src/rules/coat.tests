import ./cloth { Spacing, SpacingMap }
import ./stripe { Dab }

fn coat_with(
  spacing: Spacing = 200,
  plain_areas: List<Disc> = [],
  stitches: List<Point> = [],
) -> Coat {
  Coat(Cloth { spacing: SpacingMap.of(_ => spacing), plain_areas, stitches })
}

// A straight stripe of 21 dabs, which starts from the first of them.
pub fn straight(x: Int, y: Int, dx: Int, dy: Int, radius: Radius = 50) -> Stripe {
  centers = List.filled_by(21, at => Point { x: x + at * dx, y: y + at * dy })
  Stripe { dabs: centers.map(center => Dab { ink: Disc { center, radius } }), seed: 0 }
}

fn forking(take stripe: Stripe, host: Int) -> Stripe {
  for edit dab in stripe.dabs[15..] { dab.host = host }
  stripe
}

test "a stripe starts only where the gap exceeds the spacing" {
  var coat = coat_with(spacing: 200)
  expect coat.add(straight(1000, 1000, 0, 40))
  expect not coat.add(straight(1200, 1000, 0, 40))
  expect coat.add(straight(1203, 1000, 0, 40))
  expect coat.stripes.size == 2
}

test "the spacing that counts is the one where the stripe starts" {
  spacing = SpacingMap.of(point => if point.x < 1000 { 150 } else { 400 })
  var coat = Coat(Cloth { spacing, plain_areas: [], stitches: [] })
  expect coat.add(straight(1000, 1000, 0, 40))
  expect not coat.add(straight(1300, 1000, 0, 40))
  expect coat.add(straight(800, 1000, 0, 40))
}

test "a stripe may not cross or touch another" {
  var coat = coat_with()
  expect coat.add(straight(1000, 1000, 0, 40))
  expect not coat.add(straight(620, 1420, 40, 0, radius: 0))
  expect not coat.add(straight(110, 1400, 40, 0))
  expect coat.add(straight(90, 1400, 40, 0))
}

test "a fork may run into its host, but not through it, and not into another stripe" {
  var coat = coat_with()
  expect coat.add(straight(1000, 1000, 0, 40))
  expect not coat.add(forking(straight(210, 1400, 40, 0), 0))
  expect not coat.add(forking(straight(190, 1400, 40, 0), 7))
  expect coat.add(forking(straight(190, 1400, 40, 0), 0))
  expect coat.stripes.map(stripe => stripe.fork_count()) == [0, 1]
}

test "not even a stripe's edge may enter a plain area" {
  var coat = coat_with(plain_areas: [Disc { center: Point { x: 1000, y: 1400 }, radius: 200 }])
  expect not coat.add(straight(1240, 1000, 0, 40))
  expect coat.add(straight(1260, 1000, 0, 40))
}

test "a stripe may run through a seam, but not end or fork at one" {
  var coat = coat_with(stitches: List.filled_by(200, at => Point { x: at * 20, y: 2000 }))
  expect not coat.add(straight(1000, 1170, 0, 40))
  expect not coat.add(straight(1000, 2030, 0, 40))
  expect not coat.add(forking(straight(1000, 1320, 0, 40), 0))
  expect coat.add(straight(1000, 1320, 0, 40))
}

test "a stripe may not be empty, or jump over anything" {
  var coat = coat_with()
  expect not coat.add(Stripe { dabs: [], seed: 0 })
  expect not coat.add(straight(1000, 1000, 0, longest_step + 1))
}
