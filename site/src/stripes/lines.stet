// Grows one line from its seed. It runs both ways along the flow, until it's crowded, forks, or
// comes to a plain mark or the edge of the cloth.
import random
import ../rules/stripe { leaves_gap }
import ../shapes/suit
import ../shapes/vector { Vector }
import ./forks { bend_into, has_a_loop }
import ./guide { Guide, depth_at }
import ./sketch { End, Line, Sketch, seam_margin, step }

// A line ends when it comes within this share of the spacing of another.
const crowding = 0.56

// From this share of the spacing inward, it may fork instead.
const forking_range = 0.72

// The cosine of the sharpest turn that a line takes in one step, as at the eye of a whorl.
pub const sharpest_turn = 0.88

const most_steps = 500

// A line ends when it comes within this many pixels of a plain mark.
pub const plain_margin = 5.0

// Any line that's under this many spacings long is mostly its two tapering tips.
const speck_length = 1.3

// One half of a line, in order from beside its seed.
data Arm { points: List<Vector>, end: End }

// Whether a line may start here. It has to be on the suit, in a gap, and more than `room_needed`
// from any plain mark.
pub fn is_open(sketch: Sketch, guide: Guide, seed: Vector, room_needed: F64) -> Bool {
  if depth_at(seed) < 0.0 { return false }
  guide.room_at(seed) > room_needed
    and sketch.near(seed, guide.spacing(seed) + step)
      .all(bead => leaves_gap(seed.point(), bead.place.point(), guide.cloth))
}

// Among long lines, this one would only look like a speck.
pub fn is_speck(line: Line, guide: Guide) -> Bool {
  line.length() < guide.spacing(line.start()) * speck_length
}

// It's none if either arm can't get anywhere that's clear of the seams.
pub fn line_from(sketch: Sketch, guide: Guide, seed: Vector) -> Line? {
  with_second_arm(sketch, guide, seed, first_arm(sketch, guide, seed))
}

// In a ring or a spiral, the first arm can come round and shut the other in. Here it stops halfway.
pub fn ring_line_from(sketch: Sketch, guide: Guide, seed: Vector) -> Line? {
  with_second_arm(sketch, guide, seed, halfway_round(first_arm(sketch, guide, seed), seed))
}

fn first_arm(sketch: Sketch, guide: Guide, seed: Vector) -> Arm {
  heading = guide.flow.heading(seed)
  left_open(grow_arm(sketch, guide, seed, heading, []), seed - heading * step, guide)
}

fn with_second_arm(sketch: Sketch, guide: Guide, seed: Vector, take first: Arm) -> Line? {
  forward = try kept_off_seams(first)
  heading = guide.flow.heading(seed) * -1.0
  backward = try kept_off_seams(grow_arm(sketch, guide, seed, heading, forward.points))
  points = backward.points.reversed() + [seed] + forward.points
  Line { points, seed: backward.points.size, head: backward.end, tail: forward.end }
}

fn grow_arm(
  sketch: Sketch,
  guide: Guide,
  seed: Vector,
  first_heading: Vector,
  other_arm: [Vector],
) -> Arm {
  may_fork = wants_to_fork(seed + first_heading, guide)
  var points = List<Vector>(), place = seed, heading = first_heading
  while points.size < most_steps {
    // The heading halfway through the step keeps a curve from drifting outward.
    turned = guide.flow.heading(place + heading * (step / 2.0), ahead: heading)
    if turned.dot(heading) < sharpest_turn { break }
    heading = turned
    place = (place + heading * step).snapped()

    spacing = guide.spacing(place)
    if is_off_the_cloth(place, spacing) { return Arm { points, end: :edge } }
    if guide.room_at(place) < plain_margin { break }
    if comes_round_to_itself(place, points, other_arm, spacing * crowding) { break }
    neighbor = sketch.nearest(place, spacing * forking_range)
    if neighbor is some(bead) and bead.place.distance_to(place) < spacing * crowding { break }
    points.push(place)

    if may_fork
        and neighbor is some(host)
        and bend_into(host, place, heading, sketch, guide) is some(bend)
        and not bends_into_itself(bend, seed, points, other_arm, spacing * crowding) {
      return Arm { points: points + bend, end: :fork(host.line, bend.size) }
    }
  }

  Arm { points, end: :tip }
}

// The choice goes by the place, so a stripe that hasn't moved makes the same one each time.
fn wants_to_fork(place: Vector, guide: Guide) -> Bool {
  point = place.point()
  var rng = random.stream(guide.style.seed, point.x * 10_000 + point.y)
  rng.below(100) < guide.style.forking
}

// A line runs a little past the outline, so that its blunt end is trimmed away.
fn is_off_the_cloth(place: Vector, spacing: F64) -> Bool {
  depth_at(place) < -(spacing * 0.35 + 2.0 * step) or not place.is_on_canvas()
}

// The last few points are bound to be close, so only those farther back along the line count.
fn comes_round_to_itself(place: Vector, arm: [Vector], other_arm: [Vector], limit: F64) -> Bool {
  recent = (2.0 * limit / step).ceil().to_int_clamped(1, most_steps)
  behind = arm[..max(arm.size - recent, 0)]
  beyond_seed = other_arm[(recent - arm.size).clamp(0, other_arm.size)..]
  behind.any(point => point.distance_to(place) < limit)
    or beyond_seed.any(point => point.distance_to(place) < limit)
}

fn bends_into_itself(
  bend: [Vector],
  seed: Vector,
  arm: [Vector],
  other_arm: [Vector],
  limit: F64,
) -> Bool {
  if has_a_loop(other_arm.reversed() + [seed] + arm + bend) { return true }
  any at in 0..bend.size {
    comes_round_to_itself(bend[at], arm + bend[..at], other_arm, limit)
  }
}

// An arm that has gone right round a ring is pulled back, until the other has room for a first
// step. Otherwise the whole ring would be given up, and leave a hole.
fn left_open(take arm: Arm, first_step: Vector, guide: Guide) -> Arm {
  if arm.end != :tip { return arm }

  // The other arm may turn a little, so this has a pixel to spare.
  limit = guide.spacing(first_step) * crowding + 1.0
  while comes_round_to_itself(first_step, [], arm.points, limit) { _ = arm.points.pop() }

  arm
}

// The part of an arm that leads away from its seed, before it starts to come back.
fn halfway_round(take arm: Arm, seed: Vector) -> Arm {
  for at in 1..arm.points.size {
    if arm.points[at].distance_to(seed) < arm.points[at - 1].distance_to(seed) {
      return Arm { points: arm.points[..at], end: :tip }
    }
  }

  arm
}

// Pulls an arm back until it doesn't end at a seam. It's none if nothing would be left.
fn kept_off_seams(take arm: Arm) -> Arm? {
  while suit.distance_to_seam(try arm.points.last()) < seam_margin {
    _ = arm.points.pop()
    arm.end = :tip
  }

  arm
}
