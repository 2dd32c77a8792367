fn shape(corners: [(Int, Int)]) -> List<Corner> { corners.map(((x, y)) => Corner { x, y }) }

fn square(size: Int) -> List<Corner> { shape([(0, 0), (size, 0), (size, size), (0, size)]) }

test "a shape slides up until it's a centimeter from the edge, or from another" {
  var bolt = Bolt(3000)
  expect bolt.lay(square(1000), 100) == 100
  expect bolt.lay(square(1000), 1900) == 100
  expect bolt.lay(square(500), 1190) == 1200
  expect bolt.lay(moved(square(100), -50, 7000), 2500) == 1200 - 7000
}

test "a shape goes into another's hollow" {
  var bolt = Bolt(3000)
  _ = bolt.lay(shape([(0, 0), (2800, 0), (2800, 300), (900, 300), (900, 2000), (0, 2000)]), 100)
  expect bolt.lay(square(1000), 1500) == 500
}

test "the cloth to buy has a centimeter to spare, and is rounded up to 10 cm" {
  (size, length) = each((1800, 2000), (1801, 3000))
  var bolt = Bolt(3000)
  _ = bolt.lay(square(size), 100)
  expect bolt.length_to_buy() == length
}

expect narrowest_cloth_cm(square(1000)) == 12 and narrowest_cloth_cm(square(1001)) == 13
