test "a search finds all that's within reach, once each" (
  points: List<Point>,
  center: Point,
  reach: u16,
) {
  var grid = Grid<Int>.new()
  for number, point in points { grid.add(point, number) }
  found = grid.near(center, reach)
  for number, point in points {
    if is_within(center, point, reach) { expect found.count(other => other == number) == 1 }
  }
}

test "a search leaves out what's far away" {
  var grid = Grid<Int>.new()
  grid.add(Point { x: 0, y: 0 }, 1)
  grid.add(Point { x: cloth_width, y: cloth_height }, 2)
  expect grid.near(Point { x: 100, y: 100 }, 100) == [1]
  expect grid.near(Point { x: cloth_width, y: cloth_height }, 0) == [2]
}
