// Which way the stripes run at each place, blended from the keeper's direction lines.
import math { tau }
import random
import ../shapes/curves { resampled }
import ../shapes/vector { Vector, xy }
import ./design { Design, Mark, Style }
import ./field { Field, corners }

const sample_spacing = 16.0

// The cosine of 120 degrees. A right angle is only a corner, as in a slope that's drawn by key.
const turning_back = -0.5

// Two samples with such a turn between them can be too close together to point anywhere.
const shortest_way = 5.0

// Within about this distance of a line, its pull stops growing.
const softness = 22.0

// A stripe has no front or back, so opposite headings mustn't cancel out. Doubling each angle makes
// them equal, and it's these doubled headings that are blended and kept.
pub type Flow { across: Field, down: Field }

data Sample { place: Vector, doubled: Vector }
data Ripple { frequency: Vector, phase: F64 }

pub fn Flow.of(design: Design) -> Flow {
  samples = design.marks_of(:direction).flat_map(samples_of)
  ripples = ripples_for(design.style)
  strength = 0.0022 * F64(design.style.waviness)
  blended = corners().map(place => {
    sway = ripples.sum(ripple => (place.dot(ripple.frequency) + ripple.phase).sin())
    blend(samples, place).turned(sway * strength)
  })

  Flow {
    across: Field { values: blended.map(doubled => doubled.x) },
    down: Field { values: blended.map(doubled => doubled.y) },
  }
}

// The blend of these direction lines at a few places, which is quick enough to follow a stroke.
pub fn headings_at(places: [Vector], directions: [Mark]) -> List<Vector> {
  samples = directions.flat_map(samples_of)
  places.map(place => Vector.at_angle(blend(samples, place).angle() / 2.0))
}

fn samples_of(mark: Mark) -> List<Sample> {
  line = resampled(mark.line(), sample_spacing)
  var samples = List<Sample>()
  for at, place in line {
    (behind, ahead) = (place - line[max(at - 1, 0)], line[min(at + 1, line.size - 1)] - place)

    // Where the line turns back, the way there and the way back agree.
    way = if behind.unit().dot(ahead.unit()) < turning_back {
      behind - ahead
    } else {
      behind + ahead
    }

    if way.length() < shortest_way { continue }
    samples.push(Sample { place, doubled: Vector.at_angle(2.0 * way.angle()) })
  }

  samples
}

fn blend(samples: [Sample], place: Vector) -> Vector {
  var x = 0.0, y = 0.0
  for sample in samples {
    (dx, dy) = (sample.place.x - place.x, sample.place.y - place.y)
    spread = dx * dx + dy * dy + softness * softness
    weight = 1.0 / (spread * spread)
    x += sample.doubled.x * weight
    y += sample.doubled.y * weight
  }

  xy(x, y).unit()
}

// A few crossing waves, which keep the stripes from looking as if they were ruled.
fn ripples_for(style: Style) -> List<Ripple> {
  var rng = random.new(style.seed), ripples = List<Ripple>()
  for wavelength in [310.0, 210.0, 150.0, 110.0, 80.0] {
    frequency = Vector.at_angle(rng.float() * tau) * (tau / wavelength)
    ripples.push(Ripple { frequency, phase: rng.float() * tau })
  }

  ripples
}

// Of the two headings that run along the stripes here, the one that's nearer to `ahead`.
pub fn Flow.heading(self, place: Vector, ahead: Vector = xy(0.0, 1.0)) -> Vector {
  heading = Vector.at_angle(@down.at(place).atan2(@across.at(place)) / 2.0)
  if heading.dot(ahead) < 0.0 { heading * -1.0 } else { heading }
}
