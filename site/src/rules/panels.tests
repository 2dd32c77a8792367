import ./cloth { Cloth, SpacingMap }
import ./coat { straight }

const seam = List.filled_by(200, at => Point { x: at * 20, y: 2000 })

// Of these four stripes, the first is above the seam, the second crosses it, the third is below it,
// and the last runs down through it at a slant.
fn sample_coat() -> Coat {
  var coat = Coat(Cloth { spacing: SpacingMap.of(_ => 200), plain_areas: [], stitches: seam })
  for stripe in [
    straight(500, 1000, 0, 40), straight(1000, 1600, 0, 40), straight(1500, 2200, 0, 40),
    straight(2000, 1700, 30, 30),
  ] {
    expect coat.add(stripe)
  }

  coat
}

test "a stripe that crosses a seam is printed on both panels" {
  above = Panel { edge: seam + [Point { x: 3980, y: 0 }, Point { x: 0, y: 0 }] }
  below = Panel { edge: seam + [Point { x: 3980, y: 4000 }, Point { x: 0, y: 4000 }] }
  expect above.stripes_of(sample_coat()) == [0, 1, 3]
  expect below.stripes_of(sample_coat()) == [1, 2, 3]
}

test "each crossing is one join, in the middle of its stripe" {
  expect joins_along(seam, sample_coat()) == [
    Join { stripe: 1, stitch: Point { x: 1000, y: 2000 } },
    Join { stripe: 3, stitch: Point { x: 2300, y: 2000 } },
  ]
}

test "a stripe that crosses a seam twice makes two joins" {
  there = List.filled_by(30, at => Point { x: 700 + at * 20, y: 1700 })
  back = List.filled_by(30, at => Point { x: 1280 - at * 20, y: 2300 })
  expect joins_along(there + back, sample_coat()).map(join => join.stripe) == [1, 1]
}
