import ./curves { distance_to_line }
import ./vector { xy }

// The whole line that each of the seams is cut along, even where it's past the outline. The
// layout's tests use this, and it's here since those lines are private.
pub const cutting_lines = [collar, saddle, chest, girth, haunch]

test "both panels of a seam have all its stitches" {
  for seam in seams {
    expect seam.stitches.size > 50
    for part in [seam.parts.0, seam.parts.1] {
      edge = part.panel().edge
      expect seam.stitches.all(stitch => edge.has(stitch) and stitches.has(stitch))
    }
  }
}

test "a seam's stitches go right up to the outline" {
  for seam in seams {
    for end in [seam.stitches[0], seam.stitches[seam.stitches.size - 1]].map(Vector.of) {
      expect end == xy(420.0, 440.0) or distance_to_line(end, outline) < 0.2
    }
  }
}

test "each spot on the suit belongs to exactly one part" {
  edges = Part.all.map(part => part.edge())
  for x in 0..1000 by 13 {
    for y in 0..800 by 13 {
      spot = xy(F64(x) + 0.31, F64(y) + 0.17)
      if is_inside(spot, outline) { expect edges.count(edge => is_inside(spot, edge)) == 1 }
    }
  }
}
