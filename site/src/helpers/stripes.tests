// Stripes and coats that are made by hand, without the tracer. Whole numbers are tenths of a pixel.
import random
import ../rules/cloth { Cloth, Spacing, SpacingMap }
import ../rules/coat { Coat }
import ../rules/geometry { Disc, Point, Radius }
import ../rules/stripe { Dab, Stripe }
import ../shapes/vector { Vector }

// A coat that has no stripes yet.
pub fn coat_with(
  spacing: Spacing = 200,
  plain_areas: List<Disc> = [],
  stitches: List<Point> = [],
) -> Coat {
  Coat(Cloth { spacing: SpacingMap.of(_ => spacing), plain_areas, stitches })
}

// A straight stripe of 21 dabs, which starts from the first of them.
pub fn straight(x: Int, y: Int, dx: Int, dy: Int, radius: Radius = 50) -> Stripe {
  centers = List.filled_by(21, at => Point { x: x + at * dx, y: y + at * dy })
  Stripe { dabs: centers.map(center => Dab { ink: Disc { center, radius } }), seed: 0 }
}

// A stripe that runs straight, turns near this place, and runs straight again. It may turn as
// tightly as the tracer allows, be as broad as any, and swell or thin on the way.
pub fn turning_dabs(turn: Vector, edit rng: random.Rng) -> List<Dab> {
  (straight, turns) = (12, 1 + rng.below(7))
  bend = (0.15 + rng.float() * 0.35) * [1.0, -1.0][rng.below(2)]
  (radius, growth) = (40 + rng.below(340), [0, rng.below(21) - 10][rng.below(2)])
  var heading = Vector.at_angle(rng.float() * 6.3), dabs = List<Dab>()
  var place = turn - heading * (4.0 * F64(straight))
  for at in -straight..turns + straight {
    dabs.push(Dab { ink: Disc { center: place.point(), radius: max(radius + at * growth, 1) } })
    if 0 <= at < turns { heading = heading.turned(bend) }
    place += heading * 4.0
  }

  dabs
}

pub const seam = List.filled_by(200, at => Point { x: at * 20, y: 2000 })

// Of these four stripes, the first is above the seam, the second crosses it, the third is below it,
// and the last runs down through it at a slant.
pub fn sample_coat() -> Coat {
  var coat = coat_with(stitches: seam)
  for stripe in [
    straight(500, 1000, 0, 40), straight(1000, 1600, 0, 40), straight(1500, 2200, 0, 40),
    straight(2000, 1700, 30, 30),
  ] {
    expect coat.add(stripe)
  }

  coat
}
