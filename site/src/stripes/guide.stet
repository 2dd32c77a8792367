// A design, worked out into what the tracer needs to know at each place on the cloth.
import ../rules/cloth { Cloth, Spacing, SpacingMap }
import ../rules/geometry { Disc, Point }
import ../rules/strokes { discs_along }
import ../shapes/curves { distance_to_line, is_inside }
import ../shapes/suit
import ../shapes/vector { Vector, mix, ramp, tenths }
import ./design { Brush, Design, Mark, Style }
import ./field { Field, corners }
import ./flow { Flow }

const broad_percent = 160
const fine_percent = 58

// No stripe is wide enough to notice a plain area that's farther off than this.
pub const plenty_of_room = 60.0

const depths = Field { values: corners().map(depth_in_suit) }

fn depth_in_suit(place: Vector) -> F64 {
  distance = distance_to_line(place, suit.outline).clamp(0.0, 50.0).round()
  if is_inside(place, suit.outline) { distance } else { -distance }
}

pub type Guide {
  pub readonly style: Style,
  pub readonly flow: Flow,
  pub readonly cloth: Cloth,
  room: Field,
}

pub fn Guide.of(design: Design) -> Guide {
  plain_marks = design.marks_of(:plain)
  cloth = Cloth {
    spacing: spacing_of(design),
    plain_areas: plain_areas_of(design),
    stitches: suit.stitches,
  }

  Guide { style: design.style, flow: Flow.of(design), cloth, room: room_around(plain_marks) }
}

pub fn Guide.spacing(self, place: Vector) -> F64 { F64(@cloth.spacing.at(place.point())) / tenths }

// About how far it is to the nearest plain area.
pub fn Guide.room_at(self, place: Vector) -> F64 { @room.at(place) }

// About how far a place is inside the suit's outline. It's negative outside.
pub fn depth_at(place: Vector) -> F64 { depths.at(place) }

// Each broad or fine mark paints over the earlier ones, and fades out around its edge.
fn spacing_of(design: Design) -> SpacingMap {
  var scales = Field.filled(1.0)
  for mark in design.marks {
    scale = match mark.brush {
      :broad => F64(broad_percent) / 100.0
      :fine => F64(fine_percent) / 100.0
      :direction | :plain => continue
    }

    (solid, faded) = (mark.reach() * 0.8, mark.reach() + 55.0)
    scales.paint(
      mark.line(),
      faded,
      (was, distance) => mix(scale, was, ramp(distance, solid, faded)),
    )
  }

  base = F64(design.style.spacing) * tenths
  finest = spacing_with(design, :fine, fine_percent)
  broadest = spacing_with(design, :broad, broad_percent)
  SpacingMap.of(point => {
    (base * scales.at(Vector.of(point))).round().to_int_clamped(finest, broadest)
  })
}

// As far as this brush can have taken the spacing, which is nowhere if it hasn't been used.
fn spacing_with(design: Design, brush: Brush, percent: Int) -> Spacing {
  scale = if design.has_used(brush) { percent } else { 100 }
  (design.style.spacing * scale + 5) / 10
}

fn plain_areas_of(design: Design) -> List<Disc> {
  claim every point: Point {
    if design.is_plain_at(point) {
      any disc in result { disc.covers(point) }
    }
  }

  design.marks_of(:plain).flat_map(discs_covering)
}

fn discs_covering(mark: Mark) -> List<Disc> { discs_along(mark.points(), mark.radius * 10) }

fn room_around(plain_marks: [Mark]) -> Field {
  var room = Field.filled(plenty_of_room)
  for mark in plain_marks {
    reach = mark.reach()
    room.paint(mark.line(), reach + plenty_of_room, (was, distance) => min(was, distance - reach))
  }

  room
}
