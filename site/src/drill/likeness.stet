// What a zebra makes of the costume. It looks at many places, and compares each with its own coat.
import ../shapes/curves { is_inside }
import ../shapes/suit
import ../shapes/vector { Vector, xy }
import ../stripes/design { Design, Percent }
import ../stripes/guide { Guide }

const places = List
  .filled_by(25 * 20, at => xy(F64(at % 25 * 40), F64(at / 25 * 40)))
  .filter(place => is_inside(place, suit.outline))

type Glance = bare | striped(heading: Vector, spacing: F64)

pub type Look { glances: List<Glance> }

pub fn Look.of(design: Design) -> Look {
  guide = Guide.of(design)
  Look {
    glances: places.map(place => {
      if design.is_blank() or guide.room_at(place) < 0.0 { return Glance.bare }
      Glance.striped(guide.flow.heading(place), guide.spacing(place))
    }),
  }
}

// Places that are bare on both don't count, or a blank suit would pass for a quagga.
pub fn Look.likeness_to(self, other: Look) -> Percent {
  var total = 0.0, counted = 0
  for at, glance in @glances {
    if glance == :bare and other.glances[at] == :bare { continue }
    total += agreement(glance, other.glances[at])
    counted += 1
  }

  (100.0 * total / F64(max(counted, 1))).round().to_int_clamped(0, 100)
}

// Stripes that are 45 degrees or more apart have nothing in common.
fn agreement(a: Glance, b: Glance) -> F64 {
  (:striped(heading, spacing), :striped(other_heading, other_spacing)) = (a, b) else return 0.0
  cosine = heading.dot(other_heading)
  max(2.0 * cosine * cosine - 1.0, 0.0) * min(spacing, other_spacing) / max(spacing, other_spacing)
}

pub const enough_to_fool = 50

pub table remark_on(likeness: Percent) -> Str {
  97..=100 => "Is that… me?"
  70..=96  => "Morning, cousin!"
  50..=69  => "Wait for me!"
  35..=49  => "Hmm. Nice boots."
  1..=34   => "Hello, keeper."
  0        => "Who let the horse in?"
}
