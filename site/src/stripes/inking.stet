// Gives the traced lines their width. Neighbors share out the space between them, so a stripe
// swells where a gap opens, thins where it's crowded, and tapers to its tip.
import ../rules/geometry { Disc, waist_allowance, widest_radius }
import ../rules/stripe { Dab, Stripe }
import ../shapes/vector { tenths }
import ./guide { Guide }
import ./sketch { Bead, End, Line, Sketch }
import ./tracer { step }

// A stripe swells to fill a gap of up to this many spacings.
const widest_gap = 1.35

// However bold the stripes are, two of them take no more than this share of the space between.
const fullest = 0.9

const plain_margin = 3.5
const smoothing_passes = 10

// One stripe for each line of the sketch.
pub fn ink(sketch: Sketch, guide: Guide) -> List<Stripe> {
  tapers = sketch.lines.map(line => taper_of(line, guide))
  List.filled_by(sketch.lines.size, number => {
    line = sketch.lines[number]
    radii = radii_of(sketch, guide, tapers, number)
    Stripe { dabs: List.filled_by(radii.size, at => dab(line, at, radii[at])), seed: line.seed }
  })
}

fn dab(line: Line, at: Int, radius: F64) -> Dab {
  whole_radius = (radius * tenths).floor().to_int_clamped(0, widest_radius)
  Dab {
    ink: Disc { center: line.points[at].point(), radius: whole_radius },
    host: line.host_at(at),
  }
}

// How full the stripe is at each point, from nearly 0 at a tip to 1.
fn taper_of(line: Line, guide: Guide) -> List<F64> {
  size = line.points.size
  longest = F64(size) * step * 0.6
  head = min(guide.spacing(line.points[0]) * 2.2, longest)
  tail = min(guide.spacing(line.points[size - 1]) * 2.2, longest)
  List.filled_by(
    size,
    at => fullness(line.head, at, head) * fullness(line.tail, size - 1 - at, tail),
  )
}

fn fullness(end: End, steps_away: Int, taper_length: F64) -> F64 {
  if end != :tip { return 1.0 }
  left = max(1.0 - F64(steps_away) * step / taper_length, 0.0)
  max(1.0 - left * left, 0.02)
}

fn radii_of(sketch: Sketch, guide: Guide, tapers: [List<F64>], number: Int) -> List<F64> {
  points = sketch.lines[number].points
  shares = List.filled_by(points.size, at => {
    share_of_gap(sketch, guide, tapers, Bead { place: points[at], line: number, at })
  })

  limits = List.filled_by(
    points.size,
    at => min(shares[at] * fullest, guide.room_at(points[at]) - plain_margin),
  )
  var radii = shares.map(share => share * F64(guide.style.boldness) / 100.0)
  for _ in 0..smoothing_passes {
    radii = List.filled_by(radii.size, at => min(average_around(radii, at), limits[at]))
  }

  radii
}

fn average_around(values: [F64], at: Int) -> F64 {
  (values[max(at - 1, 0)] + values[at] + values[min(at + 1, values.size - 1)]) / 3.0
}

// How much of the space to its nearest neighbors belongs to this bead. A fuller one gets more.
fn share_of_gap(sketch: Sketch, guide: Guide, tapers: [List<F64>], bead: Bead) -> F64 {
  reach = guide.spacing(bead.place) * widest_gap
  own = tapers[bead.line][bead.at]
  var share = usable(reach) * own / 2.0
  for other in sketch.near(bead.place, reach) {
    if not are_neighbors(sketch, bead, other, reach) { continue }
    gap = usable(bead.place.distance_to(other.place))
    share = min(share, gap * own / (own + tapers[other.line][other.at]))
  }

  share
}

// A line is its own neighbor where it has curled round. A fork and its host are meant to touch.
fn are_neighbors(sketch: Sketch, a: Bead, b: Bead, reach: F64) -> Bool {
  if a.line == b.line { return F64((a.at - b.at).abs()) * step > 2.0 * reach }
  sketch.lines[a.line].host_at(a.at) != b.line and sketch.lines[b.line].host_at(b.at) != a.line
}

// What's left of a distance once the rules have had their allowance.
fn usable(distance: F64) -> F64 {
  max(distance * distance - F64(waist_allowance) / (tenths * tenths), 0.0).sqrt()
}
