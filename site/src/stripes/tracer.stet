// Traces evenly spaced lines through the flow, after Jobard and Lefer (1997). Each line is seeded
// in a gap beside an earlier one, and runs both ways until it's crowded or leaves the cloth.
import random
import ../rules/stripe { leaves_gap }
import ../shapes/curves { heading_at }
import ../shapes/suit
import ../shapes/vector { Vector }
import ./field { corners }
import ./forks { bend_into, has_a_loop }
import ./guide { Guide, depth_at }
import ./sketch { End, Line, Sketch, seam_margin, step }
import ./strips

// A line ends when it comes within this share of the spacing of another.
const crowding = 0.56

// From this share of the spacing inward, it may fork instead.
const forking_range = 0.72

// The cosine of the sharpest turn that a line takes in one step, as at the eye of a whorl.
const sharpest_turn = 0.88

const most_steps = 500
const plain_margin = 5.0

// One half of a line, in order from beside its seed.
data Arm { points: List<Vector>, end: End }

// The second round goes back to the cloth that plain marks leave too narrow for the first.
type Round = whole_cloth | bare_strips

// The first seeds are tried in turn, before any line is started beside another.
pub fn trace(guide: Guide, first_seeds: [Vector]) -> Sketch {
  var sketch = Sketch()
  for seed in first_seeds {
    try_seed(edit sketch, guide, seed)

    // In a ring or a spiral, the first arm can come round and shut the other in. So if there's
    // still no line here, try a shorter arm. Doing that for every style would change saved designs.
    if guide.style.stripes_each_line {
      try_seed(edit sketch, guide, seed, stops_halfway_round: true)
    }
  }

  fill_gaps(edit sketch, guide, :whole_cloth)

  // Short lines come after all the others, so that they can't move a stripe of a saved design.
  for seed in first_seeds { try_in_strip(edit sketch, guide, seed) }
  fill_gaps(edit sketch, guide, :bare_strips)
  sketch
}

fn fill_gaps(edit sketch: Sketch, guide: Guide, round: Round) {
  spread_from(edit sketch, guide, 0, round)

  // Plain areas can cut a part of the cloth off, so look everywhere for gaps that are still open.
  for place in corners() {
    next = sketch.lines.size
    try_place(edit sketch, guide, place, round)
    spread_from(edit sketch, guide, next, round)
  }
}

// Starts lines beside this one and each later one, until no gap is left next to any of them.
fn spread_from(edit sketch: Sketch, guide: Guide, first_line: Int, round: Round) {
  var next = first_line
  while next < sketch.lines.size {
    for place in seeds_beside(sketch.lines[next], guide) {
      try_place(edit sketch, guide, place, round)
    }

    next += 1
  }
}

fn seeds_beside(line: Line, guide: Guide) -> List<Vector> {
  var seeds = List<Vector>()
  for side in [1.0, -1.0] {
    for turn in 0..line.points.size by 2 {
      at = (line.seed + turn) % line.points.size
      (place, outward) = (line.points[at], heading_at(line.points, at).sideways() * side)
      spacing = guide.spacing(place + outward * guide.spacing(place))
      seeds.push(place + outward * (spacing + 0.8))
    }
  }

  seeds
}

fn try_place(edit sketch: Sketch, guide: Guide, place: Vector, round: Round) {
  match round {
    :whole_cloth => try_seed(edit sketch, guide, place)
    :bare_strips => try_in_strip(edit sketch, guide, place)
  }
}

// A short line is left out here, since among long ones it would only be a speck.
fn try_seed(edit sketch: Sketch, guide: Guide, place: Vector, stops_halfway_round: Bool = false) {
  seed = place.snapped()
  if not is_open(sketch, guide, seed, plain_margin + guide.spacing(seed) * 0.2) { return }
  line = line_from(sketch, guide, seed, stops_halfway_round) else return
  if not line.is_short(guide) { sketch.add(line) }
}

// In a bare strip, a line of any length will do. It starts as near to the place as it can, unless
// it would be much longer from a little way off, as where it can then get over a seam.
fn try_in_strip(edit sketch: Sketch, guide: Guide, place: Vector) {
  if not strips.is_bare_at(place, sketch, guide) { return }
  lines = strips.seeds_around(place)
    .filter(seed => is_open(sketch, guide, seed, plain_margin + step))
    .filter_map(seed => line_from(sketch, guide, seed, false))
  best = lines.max_by(
    line => min(line.length(), strips.narrowest) - 1.5 * line.start().distance_to(place)
  ) else return
  sketch.add(best)
}

fn is_open(sketch: Sketch, guide: Guide, seed: Vector, least_room: F64) -> Bool {
  if depth_at(seed) < 0.0 { return false }
  guide.room_at(seed) > least_room
    and sketch.near(seed, guide.spacing(seed) + step)
      .all(bead => leaves_gap(seed.point(), bead.place.point(), guide.cloth))
}

// It's none if either arm can't get anywhere that's clear of the seams.
fn line_from(sketch: Sketch, guide: Guide, seed: Vector, stops_halfway_round: Bool) -> Line? {
  heading = guide.flow.heading(seed)
  first_arm = left_open(grow(sketch, guide, seed, heading, []), seed - heading * step, guide)
  forward =
    try kept_off_seams(if stops_halfway_round { halfway_round(first_arm, seed) } else { first_arm })
  backward = try kept_off_seams(grow(sketch, guide, seed, heading * -1.0, forward.points))
  points = backward.points.reversed() + [seed] + forward.points
  Line { points, seed: backward.points.size, head: backward.end, tail: forward.end }
}

fn grow(
  sketch: Sketch,
  guide: Guide,
  seed: Vector,
  first_heading: Vector,
  other_arm: [Vector],
) -> Arm {
  may_fork = wants_to_fork(seed + first_heading, guide)
  var points = List<Vector>(), place = seed, heading = first_heading
  while points.size < most_steps {
    // The heading halfway through the step keeps a curve from drifting outward.
    turned = guide.flow.heading(place + heading * (step / 2.0), ahead: heading)
    if turned.dot(heading) < sharpest_turn { break }
    heading = turned
    place = (place + heading * step).snapped()

    spacing = guide.spacing(place)
    if is_off_the_cloth(place, spacing) { return Arm { points, end: :edge } }
    if guide.room_at(place) < plain_margin { break }
    if comes_round_to_itself(place, points, other_arm, spacing * crowding) { break }
    neighbor = sketch.nearest(place, spacing * forking_range)
    if neighbor is some(bead) and bead.place.distance_to(place) < spacing * crowding { break }
    points.push(place)

    if may_fork
        and neighbor is some(host)
        and bend_into(host, place, heading, sketch, guide) is some(bend)
        and not bends_into_itself(bend, seed, points, other_arm, spacing * crowding) {
      return Arm { points: points + bend, end: :fork(host.line, bend.size) }
    }
  }

  Arm { points, end: :tip }
}

// The choice goes by the place, so a stripe that hasn't moved makes the same one each time.
fn wants_to_fork(place: Vector, guide: Guide) -> Bool {
  point = place.point()
  var rng = random.stream(guide.style.seed, point.x * 10_000 + point.y)
  rng.below(100) < guide.style.forking
}

// A line runs a little past the outline, so that its blunt end is trimmed away.
fn is_off_the_cloth(place: Vector, spacing: F64) -> Bool {
  depth_at(place) < -(spacing * 0.35 + 2.0 * step) or not place.is_on_canvas()
}

// The last few points are bound to be close, so only those farther back along the line count.
fn comes_round_to_itself(place: Vector, arm: [Vector], other_arm: [Vector], limit: F64) -> Bool {
  recent = (2.0 * limit / step).ceil().to_int_clamped(1, most_steps)
  behind = arm[..max(arm.size - recent, 0)]
  beyond_seed = other_arm[(recent - arm.size).clamp(0, other_arm.size)..]
  behind.any(point => point.distance_to(place) < limit)
    or beyond_seed.any(point => point.distance_to(place) < limit)
}

fn bends_into_itself(
  bend: [Vector],
  seed: Vector,
  arm: [Vector],
  other_arm: [Vector],
  limit: F64,
) -> Bool {
  if has_a_loop(other_arm.reversed() + [seed] + arm + bend) { return true }
  any at in 0..bend.size {
    comes_round_to_itself(bend[at], arm + bend[..at], other_arm, limit)
  }
}

// An arm that has gone right round a ring is pulled back, until the other has room for a first
// step. Otherwise the whole ring would be given up, and leave a hole.
fn left_open(take arm: Arm, first_step: Vector, guide: Guide) -> Arm {
  if arm.end != :tip { return arm }

  // The other arm may turn a little, so this has a pixel to spare.
  limit = guide.spacing(first_step) * crowding + 1.0
  while comes_round_to_itself(first_step, [], arm.points, limit) { _ = arm.points.pop() }

  arm
}

// The part of an arm that leads away from its seed, before it starts to come back.
fn halfway_round(take arm: Arm, seed: Vector) -> Arm {
  for at in 1..arm.points.size {
    if arm.points[at].distance_to(seed) < arm.points[at - 1].distance_to(seed) {
      return Arm { points: arm.points[..at], end: :tip }
    }
  }

  arm
}

// Pulls an arm back until it doesn't end at a seam. It's none if nothing would be left.
fn kept_off_seams(take arm: Arm) -> Arm? {
  while suit.distance_to_seam(try arm.points.last()) < seam_margin {
    _ = arm.points.pop()
    arm.end = :tip
  }

  arm
}
