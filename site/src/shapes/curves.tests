import ../helpers/outlines { is_filled }

test "a curve passes through its knots" {
  line = curve("0,0 10,5 30,0")
  expect points("0,0 10,5 30,0").all(knot => line.has(knot))
}

test "resampling spreads points evenly round a corner, and keeps both ends" {
  expect resampled(points("0,0 6,0 6,0 6,6"), 5.0) == points("0,0 4,0 6,2 6,6")
}

test "a dot and an empty line can be resampled" {
  expect resampled(points("3,4 3,4"), 5.0) == points("3,4")
  expect resampled([], 5.0).is_empty()
}

test "the distance to a line is to its nearest part" {
  expect distance_to_line(xy(5.0, 3.0), points("0,0 10,0")) == 3.0
  expect distance_to_line(xy(13.0, 4.0), points("0,0 10,0")) == 5.0
  expect distance_to_line(xy(3.0, 4.0), points("0,0")) == 5.0
}

test "a notch isn't inside its outline" {
  notched = points("0,0 10,0 10,10 5,2 0,10")
  expect is_inside(xy(1.0, 5.0), notched)
  expect not is_inside(xy(5.0, 5.0), notched)
}

test "a place is inside any outline just if it would be filled" (corners: List<(u8, u8)>) {
  outline = corners.map(((x, y)) => xy(F64(x % 16), F64(y % 16)))
  for at in 0..16 * 16 {
    place = xy(F64(at % 16) + 0.0137, F64(at / 16))
    expect is_inside(place, outline) == is_filled(place, outline)
      or distance_to_line(place, outline + outline[..1]) < 0.001
  }
}
