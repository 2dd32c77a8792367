// The middle lines of the stripes, as they're being traced and before they have any width.
import ../rules/grid { Grid }
import ../shapes/vector { Vector, tenths }

// How far it is from each point of a line to the next.
pub const step = 4.0

// No line ends or forks nearer than this to a seam.
pub const seam_margin = 7.0

pub type End = edge | tip | fork(host: Int, length: Int)

// A fork's `length` is how many of the line's points are in the bend that joins its host.
pub data Line {
  points: List<Vector>,
  seed: Int,
  head: End,
  tail: End,
  is_stub: Bool = false,  // It was kept to fill a bare strip, though it's as short as a speck.
}

pub fn Line.start(self) -> Vector { @points[@seed] }
pub fn Line.length(self) -> F64 { F64(@points.size) * step }

// The line that this point is bending into, if it's part of a fork.
pub fn Line.host_at(self, at: Int) -> Int? {
  if @head is :fork(host, length) and at < length { return host }
  if @tail is :fork(host, length) and at >= @points.size - length { return host }
  none
}

// One point of one line.
pub data Bead { place: Vector, line: Int, at: Int }

pub type Sketch { pub readonly lines: List<Line>, beads: Grid<Bead> }

pub fn Sketch.new() -> Sketch { Sketch { lines: [], beads: Grid<Bead>.new() } }

pub fn Sketch.add(edit self, take line: Line) {
  for at, place in line.points {
    @beads.add(place.point(), Bead { place, line: @lines.size, at })
  }

  @lines.push(line)
}

// Every bead that's within reach, and some that are a little farther.
pub fn Sketch.near(self, place: Vector, reach: F64) -> List<Bead> {
  @beads.near(place.point(), (reach * tenths).ceil().to_int_clamped(0, 10_000))
}

pub fn Sketch.nearest(self, place: Vector, reach: F64) -> Bead? {
  bead = try @near(place, reach).min_by(bead => bead.place.distance_to(place))
  if bead.place.distance_to(place) < reach { bead } else { none }
}
