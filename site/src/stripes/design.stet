// What the keeper draws and chooses. It's all that is saved, since the stripes follow from it.
import json { Json }
import ../rules/geometry { Point, mat_height, mat_width }
import ../rules/strokes { is_brushed }
import ../shapes/curves { distance_to_line }
import ../shapes/vector { Vector, xy }

pub type Brush = direction | broad | fine | plain
pub Brush is Json

pub const min_brush_radius = 12
pub const max_brush_radius = 56
pub type BrushRadius = Int where min_brush_radius <= it <= max_brush_radius

pub const min_percent = 0
pub const max_percent = 100
pub type Percent = Int where min_percent <= it <= max_percent

pub const min_spacing = 18
pub const max_spacing = 48
pub type BaseSpacing = Int where min_spacing <= it <= max_spacing

pub const min_boldness = 25
pub const max_boldness = 75
pub type Boldness = Int where min_boldness <= it <= max_boldness

// A whole pixel of the cloth.
pub data Spot { x: Int, y: Int } where 0 <= x <= mat_width and 0 <= y <= mat_height
pub Spot is Json

pub fn Spot.near(place: Vector) -> Spot {
  Spot {
    x: place.x.round().to_int_clamped(0, mat_width),
    y: place.y.round().to_int_clamped(0, mat_height),
  }
}

pub fn Spot.place(self) -> Vector { xy(F64(@x), F64(@y)) }

// One stroke of a brush.
pub data Mark { brush: Brush, radius: BrushRadius, spots: List<Spot> }
pub Mark is Json

pub fn Mark.line(self) -> List<Vector> { @spots.map(spot => spot.place()) }

// The middle one of its spots. Measuring along the line would move the stripes of saved designs.
pub fn Mark.middle(self) -> Vector? { @line().get(@spots.size / 2) }

// The same line, in the rules' tenths of a pixel.
pub fn Mark.points(self) -> List<Point> {
  @spots.map(spot => Point { x: spot.x * 10, y: spot.y * 10 })
}

// How far the mark extends to each side of its line. A direction has no width of its own.
pub fn Mark.reach(self) -> F64 {
  if @brush == :direction { 12.0 } else { F64(@radius) }
}

pub data Style {
  spacing: BaseSpacing = 27,  // In pixels, wherever the cloth isn't marked broad or fine.
  boldness: Boldness = 54,  // How much of the space between two middle lines is black.
  forking: Percent = 80,  // The chance that a crowded stripe joins its neighbor, and doesn't taper.
  waviness: Percent = 35,
  seed: u32 = 1,
  stripes_each_line: Bool = false,  // If not, only the first direction line starts a stripe.
}

pub Style is Json

pub data Design { marks: List<Mark> = [], style: Style = Style {} }
pub Design is Json

pub fn Design.marks_of(self, brush: Brush) -> List<Mark> {
  @marks.filter(mark => mark.brush == brush)
}

// Whether the plain brush has been over this point, whatever else has been since.
pub spec fn Design.is_plain_at(self, point: Point) -> Bool {
  any mark in @marks {
    line = mark.spots.map(spot => Point { x: spot.x * 10, y: spot.y * 10 })
    mark.brush == :plain and is_brushed(point, line, mark.radius * 10)
  }
}

pub fn Design.has_used(self, brush: Brush) -> Bool { @marks.any(mark => mark.brush == brush) }
pub fn Design.is_blank(self) -> Bool { not @has_used(:direction) }

// The position of the mark that shows at this place. Directions are drawn over the rest.
pub fn Design.mark_at(self, place: Vector) -> Int? {
  direction = @marks.find_last_where(mark => mark.brush == :direction and mark.touches(place))
  if direction is not none { return direction }
  @marks.find_last_where(mark => mark.touches(place))
}

fn Mark.touches(self, place: Vector) -> Bool { distance_to_line(place, @line()) <= @reach() }
