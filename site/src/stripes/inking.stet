// Gives the traced lines their width. Neighbors share out the space between them, so a stripe
// swells where a gap opens, thins where it's crowded, and tapers to its tip.
import ../rules/geometry { Disc, distance_squared, waist_allowance, widest_radius }
import ../rules/stripe { Dab, Stripe }
import ../shapes/suit
import ../shapes/vector { tenths }
import ./forks { last_offset }
import ./guide { Guide }
import ./sketch { Bead, End, Line, Sketch, step }

// A stripe swells to fill a gap of up to this many spacings.
const widest_gap = 1.35

// However bold the stripes are, two of them take no more than this share of the space between.
const fullest = 0.9

// A fork stops a little short of its host's middle. With this radius, its ink gets all the way.
const thinnest_fork: F64 = last_offset

// Ink stays about this many pixels clear of a plain mark.
const ink_clearance = 3.5

const smoothing_passes = 10

// One stripe for each line of the sketch.
pub fn ink(sketch: Sketch, guide: Guide) -> List<Stripe> {
  tapers = sketch.lines.map(line => taper_of(line, guide))
  var stripes = List<Stripe>()
  for number, line in sketch.lines {
    radii = radii_of(sketch, guide, tapers, number)
    dabs = List.filled_by(radii.size, at => tucked_in(dab(line, at, radii[at]), stripes))
    stripes.push(Stripe { dabs, seed: line.seed })
  }

  stripes
}

// Narrows a fork as it closes in, so that its blunt end is hidden inside its host. A thin host
// can't hide it, and there it matters more that the two are joined.
fn tucked_in(take dab: Dab, earlier: [Stripe]) -> Dab {
  host = earlier[dab.host else return dab]
  beside = host.dabs.min_by(other => distance_squared(other.ink.center, dab.ink.center))
    else panic("a host has dabs")
  distance = F64(distance_squared(beside.ink.center, dab.ink.center)).sqrt()
  hidden = F64(beside.ink.radius) + distance * 0.3 - 2.2 * tenths
  dab.ink.radius = max(hidden, thinnest_fork * tenths).to_int_clamped(0, dab.ink.radius)

  // The host may be much narrower a little farther along.
  while dab.ink.radius > 0 and host.dabs.any(other => dab.ink.swallows(other.ink)) {
    dab.ink.radius -= 1
  }

  dab
}

fn dab(line: Line, at: Int, radius: F64) -> Dab {
  whole_radius = (radius * tenths).floor().to_int_clamped(0, widest_radius)
  Dab {
    ink: Disc { center: line.points[at].point(), radius: whole_radius },
    host: line.host_at(at),
  }
}

// How full the stripe is at each point, from nearly 0 at a tip to 1.
fn taper_of(line: Line, guide: Guide) -> List<F64> {
  size = line.points.size
  longest = F64(size) * step * 0.6
  head = min(guide.spacing(line.points[0]) * 2.2, longest)
  tail = min(guide.spacing(line.points[size - 1]) * 2.2, longest)
  List.filled_by(
    size,
    at => fullness(line.head, at, head) * fullness(line.tail, size - 1 - at, tail),
  )
}

fn fullness(end: End, steps_away: Int, taper_length: F64) -> F64 {
  left = max(1.0 - F64(steps_away) * step / taper_length, 0.0)
  match end {
    :edge => 1.0
    :tip => max(1.0 - left * left, 0.02)
    :fork(_, _) => 1.0 - 0.45 * left
  }
}

fn radii_of(sketch: Sketch, guide: Guide, tapers: [List<F64>], number: Int) -> List<F64> {
  points = sketch.lines[number].points
  shares = List.filled_by(points.size, at => {
    share_of_gap(sketch, guide, tapers, Bead { place: points[at], line: number, at })
  })

  limits = List.filled_by(
    points.size,
    at => min(shares[at] * fullest, room_for(sketch.lines[number], at, guide)),
  )
  var radii = shares.map(share => share * F64(guide.style.boldness) / 100.0)
  for _ in 0..passes_for(sketch.lines[number]) {
    radii = List.filled_by(radii.size, at => {
      thinnest = if sketch.lines[number].host_at(at) is none { 0.0 } else { thinnest_fork }
      min(max(average_around(radii, at), thinnest), limits[at])
    })
  }

  radii
}

// Each pass spreads a tip's thinness inward, so all of them would leave a stub only a hair.
fn passes_for(line: Line) -> Int {
  if line.is_stub { min(line.points.size / 2, smoothing_passes) } else { smoothing_passes }
}

// All ink keeps out of plain areas, and a stripe's ends and forks keep off the seams too.
fn room_for(line: Line, at: Int, guide: Guide) -> F64 {
  room = guide.room_at(line.points[at]) - ink_clearance
  if 0 < at < line.points.size - 1 and line.host_at(at) is none { return room }
  min(room, suit.distance_to_seam(line.points[at]) - 1.0)
}

fn average_around(values: [F64], at: Int) -> F64 {
  (values[max(at - 1, 0)] + values[at] + values[min(at + 1, values.size - 1)]) / 3.0
}

// How much of the space to its nearest neighbors belongs to this bead. A fuller one gets more.
fn share_of_gap(sketch: Sketch, guide: Guide, tapers: [List<F64>], bead: Bead) -> F64 {
  reach = guide.spacing(bead.place) * widest_gap
  own = tapers[bead.line][bead.at]
  var share = usable(reach) * own / 2.0
  for other in sketch.near(bead.place, reach) {
    if not are_neighbors(sketch, bead, other, reach) { continue }
    gap = usable(bead.place.distance_to(other.place))
    share = min(share, gap * own / (own + tapers[other.line][other.at]))
  }

  share
}

// A line is its own neighbor where it has curled round. A fork and its host are meant to touch.
fn are_neighbors(sketch: Sketch, a: Bead, b: Bead, reach: F64) -> Bool {
  if a.line == b.line { return F64((a.at - b.at).abs()) * step > 2.0 * reach }
  sketch.lines[a.line].host_at(a.at) != b.line and sketch.lines[b.line].host_at(b.at) != a.line
}

// What's left of a distance once the rules have had their allowance.
fn usable(distance: F64) -> F64 {
  max(distance * distance - F64(waist_allowance) / (tenths * tenths), 0.0).sqrt()
}
