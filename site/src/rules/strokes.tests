fn centers(line: [Point]) -> List<(Int, Int)> {
  discs_along(line, 120).map(disc => (Int(disc.center.x), Int(disc.center.y)))
}

test "a dot has one disc, a pixel wider than the brush, and an empty line has none" {
  dot = Point { x: 500, y: 300 }
  expect discs_along([dot], 120) == [Disc { center: dot, radius: 130 }]
  expect discs_along([], 120).is_empty()
}

test "there's one disc on each corner, and no more between them than are needed" {
  expect centers([Point { x: 0, y: 0 }, Point { x: 160, y: 0 }, Point { x: 160, y: 161 }])
    == [(0, 0), (80, 0), (160, 0), (160, 54), (160, 107), (160, 161)]
}
