// The outlines to fill for stripes, which are called bands. A caller may rely on this much.
// - It's right only if it's filled by the nonzero rule, as `is_inside`, a canvas and an SVG do by
//   default. It can go round a place more than once, so the even-odd rule would leave holes.
// - It goes the same way round as every other, so several can be filled as one path.
// - Its ink is all on the stripe's dabs or between one and the next, which the rules allow for.
//
// It isn't just the stripe's edge, since at a tight turn it also runs through the ink. So don't
// stroke it, and don't find a dab's corners by counting along it.
import math { tau }
import ../rules/coat { Coat }
import ../rules/stripe { Dab }
import ./curves { heading_at }
import ./vector { Vector, ramp, tenths }

// How many dabs long the point of a growing stripe is.
const growing_point = 7.0

// A smooth turn's corners cut less than this off even the broadest stripe, and are left alone.
const deepest_notch = 1.25
const dab_sides = 24

// A line through the middle of a dab, from rim to rim. A band is stretched over a row of these.
data Rib { left: Vector, right: Vector }

// Each of its corners is on a dab's rim, and it's cut square through the first and the last dab.
pub fn band_around(dabs: [Dab]) -> List<Vector> { narrowed_band(dabs, _ => 1.0) }

pub fn bands_of(coat: Coat) -> List<List<Vector>> {
  coat.stripes.map(stripe => band_around(stripe.dabs))
}

// The coat part of the way through growing, from 0 to 1. The stripes start in the order that they
// were traced, and each spreads both ways from its seed.
pub fn growing_bands(coat: Coat, progress: F64) -> List<List<Vector>> {
  List.filled_by(coat.stripes.size, number => {
    stripe = coat.stripes[number]
    start = 0.6 * F64(number) / F64(coat.stripes.size)
    longest_arm = F64(max(stripe.seed, stripe.dabs.size - stripe.seed))
    reach = ramp(progress, start, start + 0.4) * (longest_arm + growing_point)
    narrowed_band(
      stripe.dabs,
      at => ((reach - F64((at - stripe.seed).abs())) / growing_point).clamp(0.0, 1.0),
    )
  })
}

fn narrowed_band(dabs: [Dab], share_at: fn(Int) -> F64) -> List<Vector> {
  middle = dabs.map(dab => Vector.of(dab.ink.center))
  var ribs = List<Rib>()
  for at, dab in dabs {
    radius = F64(dab.ink.radius) / tenths * share_at(at)
    for heading in headings_through(middle, at, radius) {
      outward = heading.sideways() * radius
      ribs.push(Rib { left: middle[at] + outward, right: middle[at] - outward })
    }
  }

  stretched_over(ribs)
}

// A dab has a rib across each of these, and one will do for most. But a fork can kink so sharply
// that one would cut a notch out of the stripe, and there they swing right round the dab.
fn headings_through(middle: [Vector], at: Int, radius: F64) -> List<Vector> {
  heading = heading_at(middle, at)
  if at == 0 or at == middle.size - 1 { return [heading] }
  (arriving, leaving) = ((middle[at] - middle[at - 1]).unit(), (middle[at + 1] - middle[at]).unit())
  notch = radius * (1.0 - (arriving + leaving).length() / 2.0)
  if notch <= deepest_notch { return [heading] }
  List.filled_by(dab_sides + 1, side => heading.turned(tau * F64(side) / F64(dab_sides)))
}

// Goes up the ribs' left ends, and back down their right ones.
fn stretched_over(ribs: [Rib]) -> List<Vector> {
  var band = List<Vector>()
  for at, rib in ribs {
    add_corner(edit band, rib.left, ribs[min(at + 1, ribs.size - 1)].left, rib.right)
  }

  for at, rib in reverse ribs {
    add_corner(edit band, rib.right, ribs[max(at - 1, 0)].right, rib.left)
  }

  band
}

// The step from one corner to the next inks a triangle, whose tip is the rib's other end. Inside a
// tight turn the step runs backward, and its triangle would cancel the ink that it overlaps. Going
// round it twice the other way makes it add ink, as the rest do.
fn add_corner(edit band: List<Vector>, corner: Vector, next: Vector, across: Vector) {
  band.push(corner)
  runs_backward = (next - corner).sideways().dot(across - corner) > 0.0
  if runs_backward { band.extend([across, next, corner, across]) }
}
