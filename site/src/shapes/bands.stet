// The outline to fill for a stripe.
import ../rules/stripe { Dab }
import ./curves { heading_at }
import ./vector { Vector, tenths }

// It goes up one side of the dabs and back down the other. Each corner is on a dab's rim, so the
// band has no ink that the rules haven't allowed for.
pub fn band_around(dabs: [Dab]) -> List<Vector> {
  middle = dabs.map(dab => Vector.of(dab.ink.center))
  var left = List<Vector>(), right = List<Vector>()
  for at, dab in dabs {
    outward = heading_at(middle, at).sideways() * (F64(dab.ink.radius) / tenths)
    left.push(middle[at] + outward)
    right.push(middle[at] - outward)
  }

  left + right.reversed()
}
