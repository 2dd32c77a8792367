import ./cloth { Cloth, SpacingMap }
import ./coat { straight }

pub const seam = List.filled_by(200, at => Point { x: at * 20, y: 2000 })

// Of these four stripes, the first is above the seam, the second crosses it, the third is below it,
// and the last runs down through it at a slant.
pub fn sample_coat() -> Coat {
  var coat = Coat(Cloth { spacing: SpacingMap.of(_ => 200), plain_areas: [], stitches: seam })
  for stripe in [
    straight(500, 1000, 0, 40), straight(1000, 1600, 0, 40), straight(1500, 2200, 0, 40),
    straight(2000, 1700, 30, 30),
  ] {
    expect coat.add(stripe)
  }

  coat
}

test "a stripe that crosses a seam is printed on both panels" {
  above = Panel { edge: seam + [Point { x: 3980, y: 0 }, Point { x: 0, y: 0 }] }
  below = Panel { edge: seam + [Point { x: 3980, y: 4000 }, Point { x: 0, y: 4000 }] }
  expect above.stripes_of(sample_coat()) == [0, 1, 3]
  expect below.stripes_of(sample_coat()) == [1, 2, 3]
}

test "a thin stripe that cuts a panel's corner between two dabs is printed on it" {
  var coat = Coat(Cloth { spacing: SpacingMap.of(_ => 200), plain_areas: [], stitches: seam })
  expect coat.add(straight(3660, 1690, 30, 30, radius: 3))
  above = Panel { edge: seam + [Point { x: 3980, y: 0 }, Point { x: 0, y: 0 }] }
  below = Panel { edge: seam + [Point { x: 3980, y: 4000 }, Point { x: 0, y: 4000 }] }
  expect above.stripes_of(coat) == [0] and below.stripes_of(coat) == [0]
}
