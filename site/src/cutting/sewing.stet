// The sewing line that goes all the way round each part, along its seams and the suit's outline.
import ../shapes/curves { is_inside }
import ../shapes/suit { Part, Seam }
import ../shapes/vector { Vector }

const sewing_lines: List<List<Vector>> = Part.all.map(trace_round)

// It runs clockwise, as the outline does, and doesn't repeat its first point.
pub fn sewing_line_of(part: Part) -> read List<Vector> { sewing_lines[Int(part)] }

// The seams that a part is sewn along, by their numbers in `suit.seams`, in clockwise order.
pub table seams_round(part: Part) -> List<Int> {
  :hood      => [0]
  :shoulders => [1, 0, 2]
  :rump      => [4, 1]
  :front_leg => [3, 2]
  :back_leg  => [4, 3]
}

// Whether going clockwise round the part follows the seam from its first stitch to its last.
pub fn runs_with(part: Part, seam: Seam) -> Bool {
  middle = seam.stitches.size / 2
  (from, to) = (Vector.of(seam.stitches[middle]), Vector.of(seam.stitches[middle + 1]))
  is_inside(from + (to - from).sideways(), part.edge())
}

fn trace_round(part: Part) -> List<Vector> {
  runs = seams_round(part).map(number => {
    stitches = suit.seams[number].stitches.map(Vector.of)
    if runs_with(part, suit.seams[number]) { stitches } else { stitches.reversed() }
  })

  var line = List<Vector>()
  for at, run in runs {
    (end, next_start) = (run[run.size - 1], runs[(at + 1) % runs.size][0])

    // The collar's first stitch comes twice, and a side of no length would have no direction.
    for stitch in run[..run.size - 1] {
      if stitch != end and line.last() != stitch { line.push(stitch) }
    }

    if end != next_start { line.extend([end] + outline_between(end, next_start)) }
  }

  line
}

// The outline's corners, going clockwise from one place on it to another.
fn outline_between(from: Vector, to: Vector) -> List<Vector> {
  corners = suit.outline[..suit.outline.size - 1]
  (first, last) = (span_at(from), span_at(to))
  List.filled_by(
    (last - first).floor_mod(corners.size),
    step => corners[(first + 1 + step) % corners.size],
  )
}

fn span_at(place: Vector) -> Int {
  List
      .filled_by(suit.outline.size - 1, at => at)
      .min_by(at => place.distance_to_segment(suit.outline[at], suit.outline[at + 1]))
    else panic("the outline has spans")
}
