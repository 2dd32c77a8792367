// The outlines to fill for stripes.
import math { tau }
import ../rules/coat { Coat }
import ../rules/stripe { Dab }
import ./curves { heading_at }
import ./vector { Vector, ramp, tenths }

// How many dabs long the point of a growing stripe is.
const growing_point = 7.0

// A smooth turn's corners cut less than this off even the broadest stripe, and are left alone.
const deepest_notch = 1.25
const dab_sides = 24

// It goes up one side of the dabs and back down the other. Each corner is on a dab's rim, so the
// band has no ink that the rules haven't allowed for.
pub fn band_around(dabs: [Dab]) -> List<Vector> { narrowed_band(dabs, _ => 1.0) }

pub fn bands_of(coat: Coat) -> List<List<Vector>> {
  coat.stripes.map(stripe => band_around(stripe.dabs))
}

// The coat part of the way through growing, from 0 to 1. The stripes start in the order that they
// were traced, and each spreads both ways from its seed.
pub fn growing_bands(coat: Coat, progress: F64) -> List<List<Vector>> {
  List.filled_by(coat.stripes.size, number => {
    stripe = coat.stripes[number]
    start = 0.6 * F64(number) / F64(coat.stripes.size)
    longest_arm = F64(max(stripe.seed, stripe.dabs.size - stripe.seed))
    reach = ramp(progress, start, start + 0.4) * (longest_arm + growing_point)
    narrowed_band(
      stripe.dabs,
      at => ((reach - F64((at - stripe.seed).abs())) / growing_point).clamp(0.0, 1.0),
    )
  })
}

fn narrowed_band(dabs: [Dab], share_at: fn(Int) -> F64) -> List<Vector> {
  middle = dabs.map(dab => Vector.of(dab.ink.center))
  var left = List<Vector>(), right = List<Vector>()
  for at, dab in dabs {
    radius = F64(dab.ink.radius) / tenths * share_at(at)
    for heading in headings_through(middle, at, radius) {
      outward = heading.sideways() * radius
      left.push(middle[at] + outward)
      right.push(middle[at] - outward)
    }
  }

  unfolded(left + right.reversed())
}

// One heading will do for most dabs. But a fork can kink so sharply that one would cut a notch out
// of the stripe, and there the band swings right round, to take in the whole dab.
fn headings_through(middle: [Vector], at: Int, radius: F64) -> List<Vector> {
  heading = heading_at(middle, at)
  if at == 0 or at == middle.size - 1 { return [heading] }
  (arriving, leaving) = ((middle[at] - middle[at - 1]).unit(), (middle[at + 1] - middle[at]).unit())
  notch = radius * (1.0 - (arriving + leaving).length() / 2.0)
  if notch <= deepest_notch { return [heading] }
  List.filled_by(dab_sides + 1, side => heading.turned(tau * F64(side) / F64(dab_sides)))
}

// A band is a row of triangles, each from one step of its rim to the corner that's across from it.
// Inside a tight turn the rim runs backward, and such a triangle would cancel the ink that it
// overlaps. Going round it twice the other way makes it add ink, as the rest do.
fn unfolded(rim: [Vector]) -> List<Vector> {
  var band = List<Vector>()
  for at, corner in rim {
    (next, across) = (rim[(at + 1) % rim.size], rim[rim.size - 1 - at])
    band.push(corner)
    if (next - corner).sideways().dot(across - corner) > 0.0 {
      band.extend([across, next, corner, across])
    }
  }

  band
}
