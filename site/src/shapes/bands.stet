// The outlines to fill for stripes.
import ../rules/coat { Coat }
import ../rules/stripe { Dab }
import ./curves { heading_at }
import ./vector { Vector, ramp, tenths }

// How many dabs long the point of a growing stripe is.
const growing_point = 7.0

// It goes up one side of the dabs and back down the other. Each corner is on a dab's rim, so the
// band has no ink that the rules haven't allowed for.
pub fn band_around(dabs: [Dab]) -> List<Vector> { narrowed_band(dabs, _ => 1.0) }

pub fn bands_of(coat: Coat) -> List<List<Vector>> {
  coat.stripes.map(stripe => band_around(stripe.dabs))
}

// The coat part of the way through growing, from 0 to 1. The stripes start in the order that they
// were traced, and each spreads both ways from its seed.
pub fn growing_bands(coat: Coat, progress: F64) -> List<List<Vector>> {
  List.filled_by(coat.stripes.size, number => {
    stripe = coat.stripes[number]
    start = 0.6 * F64(number) / F64(coat.stripes.size)
    longest_arm = F64(max(stripe.seed, stripe.dabs.size - stripe.seed))
    reach = ramp(progress, start, start + 0.4) * (longest_arm + growing_point)
    narrowed_band(
      stripe.dabs,
      at => ((reach - F64((at - stripe.seed).abs())) / growing_point).clamp(0.0, 1.0),
    )
  })
}

fn narrowed_band(dabs: [Dab], share_at: fn(Int) -> F64) -> List<Vector> {
  middle = dabs.map(dab => Vector.of(dab.ink.center))
  var left = List<Vector>(), right = List<Vector>()
  for at, dab in dabs {
    radius = F64(dab.ink.radius) / tenths * share_at(at)
    outward = heading_at(middle, at).sideways() * radius
    left.push(middle[at] + outward)
    right.push(middle[at] - outward)
  }

  left + right.reversed()
}
