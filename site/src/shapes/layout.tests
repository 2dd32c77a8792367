import ../stripes/grow { coat_for }
import ../stripes/samples

fn Piece.stripes_at(self, place: Vector) -> List<Int> {
  @prints.filter(print => is_inside(place, print.band)).map(print => print.stripe)
}

test "at each stitch both parts show the same one stripe, or neither shows any" (seed: u32) {
  set_time_limit(120s)
  var design = samples.starter
  design.style.seed = seed
  layout = Layout.of(coat_for(design))
  for seam in suit.seams {
    (near, far) = (layout.pieces[Int(seam.parts.0)], layout.pieces[Int(seam.parts.1)])
    for stitch in seam.stitches {
      stripes = near.stripes_at(Vector.of(stitch))
      expect stripes.size <= 1 and stripes == far.stripes_at(Vector.of(stitch))
    }
  }
}
