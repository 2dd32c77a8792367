// A crowded line may bend into its neighbor, in place of tapering away. Seen from the other
// direction, that's one stripe forking into two.
import ../rules/geometry { Segment }
import ../rules/stripe { is_short_fork }
import ../shapes/curves { heading_at, resampled }
import ../shapes/suit
import ../shapes/vector { Vector, mix }
import ./guide { Guide, depth_at }
import ./sketch { Bead, End, Line, Sketch, seam_margin, step }

// The bend stops this far short of its host's middle line.
pub const last_offset = 1.2

// The cosine of the widest angle at which two lines can join.
const widest_angle = 0.72

// The points that lead from `place` into the line that's crowding it, if a fork would fit there.
pub fn bend_into(
  host: Bead,
  place: Vector,
  heading: Vector,
  sketch: Sketch,
  guide: Guide,
) -> List<Vector>? {
  spacing = guide.spacing(place)
  track = try track_along(sketch.lines[host.line], host.at, heading, spacing)
  bend = closing_in(place, heading, track)
  fits = is_short_fork(bend.size, place.point(), guide.cloth)
    and bend.all(point => has_room(point, host.line, spacing, sketch, guide))
  if fits and not touches([place] + bend, sketch.lines[host.line].points) { bend } else { none }
}

// The stretch of the host that the bend runs beside. That has to be at its full width, so it can't
// be near the host's own tips or forks.
fn track_along(host: Line, from: Int, heading: Vector, spacing: F64) -> List<Vector>? {
  agreement = heading_at(host.points, from).dot(heading)
  if agreement.abs() < widest_angle { return none }
  way = if agreement > 0.0 { 1 } else { -1 }
  length = (spacing * 2.2 / step).ceil().to_int_clamped(2, 100)
  to = from + way * length
  if min(from, to) < spare_points(host.head, length) { return none }
  if max(from, to) >= host.points.size - spare_points(host.tail, length) { return none }
  List.filled_by(length + 1, at => host.points[from + way * at])
}

fn spare_points(end: End, bend_length: Int) -> Int {
  match end {
    :edge => 0
    :tip => bend_length / 2
    :fork(_, length) => length
  }
}

// Sets off along `heading`, so that there's no kink, and curves in until it's beside the track's
// end.
fn closing_in(start: Vector, heading: Vector, track: [Vector]) -> List<Vector> {
  across = heading_at(track, 0).sideways()
  first_offset = (start - track[0]).dot(across)
  side = first_offset.sign()
  closing = (-side * heading.dot(across) * F64(track.size) * step).clamp(0.0, first_offset.abs())
  var path: List<Vector> = [start]
  for at in 2..track.size {
    done = F64(at) / F64(track.size - 1)
    offset = mix(first_offset.abs(), last_offset, done * done * (2.0 - done))
      - closing * done * (1.0 - done) * (1.0 - done)
    path.push(track[at] + heading_at(track, at).sideways() * (side * offset))
  }

  resampled(path, step)[1..].map(point => point.snapped())
}

// Two forks in one place would look like a crossing, so a bend also keeps away from other bends.
fn has_room(point: Vector, host: Int, spacing: F64, sketch: Sketch, guide: Guide) -> Bool {
  is_in_the_way = sketch.near(point, spacing).any(bead => {
    is_in_a_bend = sketch.lines[bead.line].host_at(bead.at) is not none
    clearance = if is_in_a_bend { spacing } else if bead.line == host { 0.0 } else { spacing * 0.5 }
    bead.place.distance_to(point) < clearance
  })

  not is_in_the_way
    and depth_at(point) > 0.0
    and guide.room_at(point) > spacing * 0.5
    and suit.distance_to_seam(point) > seam_margin + spacing * 0.12
}

fn touches(bend: [Vector], host: [Vector]) -> Bool {
  host_steps = steps_of(host)
  steps_of(bend).any(own => host_steps.any(other => own.meets(other)))
}

// On the inside of its host's turn, a bend can tie a loop that's only a few steps long.
pub fn has_a_loop(line: [Vector]) -> Bool {
  steps = steps_of(line)
  any later in 2..steps.size {
    steps[..later - 1].any(earlier => earlier.meets(steps[later]))
  }
}

fn steps_of(line: [Vector]) -> List<Segment> {
  List.filled_by(line.size - 1, at => Segment { from: line[at].point(), to: line[at + 1].point() })
}
