// What a coat of stripes has to respect: the spacing that's asked for, the plain areas and the
// seams.
import ./geometry { Disc, Point, cloth_height, cloth_width }

// The distance that's wanted from the middle of one stripe to the middle of the next.
pub type Spacing = Int where finest_spacing <= it <= broadest_spacing

const finest_spacing = 100
const broadest_spacing = 900

const patch_size = 100
const columns = cloth_width / patch_size + 1
const rows = cloth_height / patch_size + 1

// The local spacing, for each small square of the cloth.
pub type SpacingMap { patches: List<Spacing> }
  claim @patches.size == columns * rows

pub fn SpacingMap.of(spacing_at: fn(Point) -> Spacing) -> SpacingMap {
  SpacingMap { patches: List.filled_by(columns * rows, patch => spacing_at(middle_of(patch))) }
}

fn middle_of(patch: Size) -> Point {
  Point {
    x: min(patch % columns * patch_size + patch_size / 2, cloth_width),
    y: min(patch / columns * patch_size + patch_size / 2, cloth_height),
  }
}

pub fn SpacingMap.at(self, point: Point) -> Spacing {
  @patches[point.y / patch_size * columns + point.x / patch_size]
}

pub data Cloth {
  spacing: SpacingMap,
  plain_areas: List<Disc>,
  stitches: List<Point>,  // Those of every seam. A thin stripe can pass between two of them.
}
