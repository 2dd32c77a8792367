import ../shapes/curves { distance_to_line }
import ../shapes/vector { xy }

test "a part's sewing line has every stitch of its seams, and no other part's seams" {
  part = each(Part.all)
  for number, seam in suit.seams {
    is_its_own = part == seam.parts.0 or part == seam.parts.1
    expect seams_round(part).has(number) == is_its_own
    expect seam.stitches.all(stitch => sewing_line_of(part).has(Vector.of(stitch))) == is_its_own
  }
}

test "a sewing line holds just the cloth that the Seams step shows for its part" {
  part = each(Part.all)
  (line, edge) = (sewing_line_of(part), part.edge())
  for x in 100..970 by 11 {
    for y in 70..730 by 11 {
      spot = xy(F64(x) + 0.31, F64(y) + 0.17)
      is_on_the_part = is_inside(spot, edge) and is_inside(spot, suit.outline)
      expect is_inside(spot, line) == is_on_the_part or distance_to_line(spot, line) < 0.15
    }
  }
}
