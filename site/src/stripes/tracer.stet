// Traces evenly spaced lines through the flow, after Jobard and Lefer (1997). Each line is seeded
// in a gap beside an earlier one, and runs both ways until it's crowded or leaves the cloth.
import ../shapes/curves { heading_at }
import ../shapes/vector { Vector }
import ./field { corners }
import ./guide { Guide }
import ./lines { is_open, line_from, plain_margin, ring_line_from }
import ./sketch { Line, Sketch, step }
import ./strips

// The second round goes back to the cloth that plain marks leave too narrow for the first.
type Round = whole_cloth | bare_strips

// The first seeds are tried in turn, before any line is started beside another.
pub fn trace(guide: Guide, first_seeds: [Vector]) -> Sketch {
  var sketch = Sketch()
  for seed in first_seeds {
    if first_line_at(sketch, guide, seed) is some(line) { sketch.add(line) }
  }

  fill_gaps(edit sketch, guide, :whole_cloth)

  // Short lines come after all the others, so that they can't move a stripe of a saved design.
  for seed in first_seeds { try_in_strip(edit sketch, guide, seed) }
  fill_gaps(edit sketch, guide, :bare_strips)
  sketch
}

fn fill_gaps(edit sketch: Sketch, guide: Guide, round: Round) {
  spread_from(edit sketch, guide, 0, round)

  // Plain areas can cut a part of the cloth off, so look everywhere for gaps that are still open.
  for place in corners() {
    next = sketch.lines.size
    try_place(edit sketch, guide, place, round)
    spread_from(edit sketch, guide, next, round)
  }
}

// Starts lines beside this one and each later one, until no gap is left next to any of them.
fn spread_from(edit sketch: Sketch, guide: Guide, first_line: Int, round: Round) {
  var next = first_line
  while next < sketch.lines.size {
    for place in seeds_beside(sketch.lines[next], guide) {
      try_place(edit sketch, guide, place, round)
    }

    next += 1
  }
}

fn seeds_beside(line: Line, guide: Guide) -> List<Vector> {
  var seeds = List<Vector>()
  for side in [1.0, -1.0] {
    for turn in 0..line.points.size by 2 {
      at = (line.seed + turn) % line.points.size
      (place, outward) = (line.points[at], heading_at(line.points, at).sideways() * side)
      spacing = guide.spacing(place + outward * guide.spacing(place))
      seeds.push(place + outward * (spacing + 0.8))
    }
  }

  seeds
}

fn try_place(edit sketch: Sketch, guide: Guide, place: Vector, round: Round) {
  match round {
    :whole_cloth => if long_line_at(sketch, guide, place) is some(line) { sketch.add(line) }
    :bare_strips => try_in_strip(edit sketch, guide, place)
  }
}

fn long_line_at(sketch: Sketch, guide: Guide, place: Vector) -> Line? {
  seed = try seed_at(sketch, guide, place)
  unless_speck(line_from(sketch, guide, seed), guide)
}

// With a stripe on each line, a seed that gets no line has a second try, in case it's in a ring.
// Doing that for every style would change saved designs.
fn first_line_at(sketch: Sketch, guide: Guide, place: Vector) -> Line? {
  seed = try seed_at(sketch, guide, place)
  line = unless_speck(line_from(sketch, guide, seed), guide)
  if line is not none or not guide.style.stripes_each_line { return line }
  unless_speck(ring_line_from(sketch, guide, seed), guide)
}

fn seed_at(sketch: Sketch, guide: Guide, place: Vector) -> Vector? {
  seed = place.snapped()
  room_needed = plain_margin + guide.spacing(seed) * 0.2
  if is_open(sketch, guide, seed, room_needed) { seed } else { none }
}

fn unless_speck(take line: Line?, guide: Guide) -> Line? {
  if (try line).is_short(guide) { none } else { line }
}

// In a bare strip, a line of any length will do. It starts as near to the place as it can, unless
// it would be much longer from a little way off, as where it can then get over a seam.
fn try_in_strip(edit sketch: Sketch, guide: Guide, place: Vector) {
  if not strips.is_bare_at(place, sketch, guide) { return }
  lines = strips.seeds_around(place)
    .filter(seed => is_open(sketch, guide, seed, plain_margin + step))
    .filter_map(seed => line_from(sketch, guide, seed))
  best = lines.max_by(
    line => min(line.length(), strips.narrowest) - 1.5 * line.start().distance_to(place)
  ) else return
  sketch.add(best)
}
