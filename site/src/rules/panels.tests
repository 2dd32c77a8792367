import ../helpers/stripes { coat_with, sample_coat, seam, straight }

test "a stripe that crosses a seam is printed on both panels" {
  above = Panel { edge: seam + [Point { x: 3980, y: 0 }, Point { x: 0, y: 0 }] }
  below = Panel { edge: seam + [Point { x: 3980, y: 4000 }, Point { x: 0, y: 4000 }] }
  expect above.stripes_of(sample_coat()) == [0, 1, 3]
  expect below.stripes_of(sample_coat()) == [1, 2, 3]
}

test "a thin stripe that cuts a panel's corner between two dabs is printed on it" {
  var coat = coat_with(stitches: seam)
  expect coat.add(straight(3660, 1690, 30, 30, radius: 3))
  above = Panel { edge: seam + [Point { x: 3980, y: 0 }, Point { x: 0, y: 0 }] }
  below = Panel { edge: seam + [Point { x: 3980, y: 4000 }, Point { x: 0, y: 4000 }] }
  expect above.stripes_of(coat) == [0] and below.stripes_of(coat) == [0]
}
