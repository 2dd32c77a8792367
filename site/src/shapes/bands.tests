import random
import ../rules/geometry { Disc }

// A stripe that runs straight, turns near this place, and runs straight again. It may turn as
// tightly as the tracer allows, be as broad as any, and swell or thin on the way.
pub fn turning_dabs(turn: Vector, edit rng: random.Rng) -> List<Dab> {
  (straight, turns) = (12, 1 + rng.below(7))
  bend = (0.15 + rng.float() * 0.35) * [1.0, -1.0][rng.below(2)]
  (radius, growth) = (40 + rng.below(340), [0, rng.below(21) - 10][rng.below(2)])
  var heading = Vector.at_angle(rng.float() * 6.3), dabs = List<Dab>()
  var place = turn - heading * (4.0 * F64(straight))
  for at in -straight..turns + straight {
    dabs.push(Dab { ink: Disc { center: place.point(), radius: max(radius + at * growth, 1) } })
    if 0 <= at < turns { heading = heading.turned(bend) }
    place += heading * 4.0
  }

  dabs
}
