// Traces evenly spaced lines through the flow, after Jobard and Lefer (1997). This chooses where
// they start and in what order, which is mostly in a gap beside an earlier one.
import ../shapes/curves { heading_at }
import ../shapes/vector { Vector }
import ./field { corners }
import ./guide { Guide }
import ./lines { is_open, is_speck, line_from, plain_margin, ring_line_from }
import ./sketch { Line, Sketch }
import ./strips { strip_line_near }

// A seed goes this many pixels more than a spacing from the line that it's beside. It's then
// rounded, and the rules want up to half a pixel to spare.
const seed_slack = 0.8

// A seed keeps this share of a spacing farther from a plain mark than its line has to. That's
// nearly half an ordinary stripe's width, so there's room for its ink.
const seed_room = 0.2

// The first seeds are tried in turn, before any line is started beside another.
pub fn trace(guide: Guide, first_seeds: [Vector]) -> Sketch {
  var sketch = Sketch()
  for seed in first_seeds {
    if first_line_at(sketch, guide, seed) is some(line) { sketch.add(line) }
  }

  fill_gaps(edit sketch, guide, long_line_at)

  // Bare strips come after all the rest, so that their lines can't move a stripe of a saved design.
  for seed in first_seeds {
    if strip_line_near(sketch, guide, seed) is some(line) { sketch.add(line) }
  }

  fill_gaps(edit sketch, guide, strip_line_near)
  sketch
}

// Offers each gap to `line_for`, and adds the lines that it gives.
fn fill_gaps(edit sketch: Sketch, guide: Guide, line_for: fn(Sketch, Guide, Vector) -> Line?) {
  spread_from(edit sketch, guide, 0, line_for)

  // Plain areas can cut a part of the cloth off, so look everywhere for gaps that are still open.
  for place in corners() {
    line = line_for(sketch, guide, place) else continue
    sketch.add(line)
    spread_from(edit sketch, guide, sketch.lines.size - 1, line_for)
  }
}

// Starts lines beside this one and each later one, until no gap is left next to any of them.
fn spread_from(
  edit sketch: Sketch,
  guide: Guide,
  first_line: Int,
  line_for: fn(Sketch, Guide, Vector) -> Line?,
) {
  var next = first_line
  while next < sketch.lines.size {
    for place in seeds_beside(sketch.lines[next], guide) {
      if line_for(sketch, guide, place) is some(line) { sketch.add(line) }
    }

    next += 1
  }
}

fn seeds_beside(line: Line, guide: Guide) -> List<Vector> {
  var seeds = List<Vector>()
  for side in [1.0, -1.0] {
    for turn in 0..line.points.size by 2 {
      at = (line.seed + turn) % line.points.size
      (place, outward) = (line.points[at], heading_at(line.points, at).sideways() * side)
      spacing = guide.spacing(place + outward * guide.spacing(place))
      seeds.push(place + outward * (spacing + seed_slack))
    }
  }

  seeds
}

fn long_line_at(sketch: Sketch, guide: Guide, place: Vector) -> Line? {
  seed = try seed_at(sketch, guide, place)
  unless_speck(line_from(sketch, guide, seed), guide)
}

// With a stripe on each line, a seed that gets no line has a second try, in case it's in a ring.
// Doing that for every style would change saved designs.
fn first_line_at(sketch: Sketch, guide: Guide, place: Vector) -> Line? {
  seed = try seed_at(sketch, guide, place)
  line = unless_speck(line_from(sketch, guide, seed), guide)
  if line is not none or not guide.style.stripes_each_line { return line }
  unless_speck(ring_line_from(sketch, guide, seed), guide)
}

fn seed_at(sketch: Sketch, guide: Guide, place: Vector) -> Vector? {
  seed = place.snapped()
  room_needed = plain_margin + guide.spacing(seed) * seed_room
  if is_open(sketch, guide, seed, room_needed) { seed } else { none }
}

fn unless_speck(take line: Line?, guide: Guide) -> Line? {
  if is_speck(try line, guide) { none } else { line }
}
