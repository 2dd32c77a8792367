// Items filed by where they are on the cloth, so that those near a point are quick to find.
import ./geometry { Point, cloth_height, cloth_width, is_within }

const cell_size = 160
const columns = cloth_width / cell_size + 1
const rows = cloth_height / cell_size + 1

pub type Grid<T> { cells: List<List<T>> }
  claim @cells.size == columns * rows

pub fn Grid.new<T>() -> Grid<T> {
  Grid { cells: List.filled_by(columns * rows, _ => List<T>()) }
}

fn cell_of(point: Point) -> Int { point.y / cell_size * columns + point.x / cell_size }

// Whether a search around this point is sure to find the item.
pub spec fn Grid.holds<T: Equal>(self, point: Point, item: T) -> Bool {
  is_among(item, @cells[cell_of(point)])
}

// This doesn't use `==`, by which an item that holds a NaN wouldn't equal itself.
spec fn is_among<T: Equal>(item: T, items: [T]) -> Bool {
  any other in items { identical(other, item) }
}

pub fn Grid.add<T: Equal + Copy + Owned>(edit self, point: Point, item: T) {
  claim @holds(point, item)
  claim every place: Point, other: T {
    if (old self).holds(place, other) { @holds(place, other) }
  }

  @cells[cell_of(point)].push(item)
}

// Returns every item that's within reach of the center, and some that are a little farther.
pub fn Grid.near<T: Equal + Copy + Owned>(self, center: Point, reach: Size) -> List<T> {
  claim every place: Point, item: T {
    if @holds(place, item) and is_within(center, place, reach) { is_among(item, result) }
  }

  (left, right) = cells_around(center.x, reach, cloth_width)
  (top, bottom) = cells_around(center.y, reach, cloth_height)
  var found = List<T>()
  for row in top..=bottom {
    for column in left..=right {
      invariant @has_gathered(found, center, reach, row, column)

      found.extend(@cells[row * columns + column])
    }
  }

  found
}

// Whether the search has all that it should from the cells that come before this one.
spec fn Grid.has_gathered<T: Equal>(
  self,
  found: [T],
  center: Point,
  reach: Size,
  row: Int,
  column: Int,
) -> Bool {
  every place: Point, item: T {
    is_done =
      place.y / cell_size < row or (place.y / cell_size == row and place.x / cell_size < column)
    if is_done and @holds(place, item) and is_within(center, place, reach) { is_among(item, found) }
  }
}

fn cells_around(middle: Int, reach: Size, edge: Int) -> (Int, Int) {
  (max(middle - reach, 0) / cell_size, min(middle + reach, edge) / cell_size)
}
