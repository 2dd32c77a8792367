// From a design to its coat of stripes.
import ../rules/coat { Coat }
import ../rules/geometry { Point }
import ../rules/promises { plain_areas_stay_plain }
import ../rules/stripe { Stripe }
import ../shapes/suit
import ./design { Design }
import ./guide { Guide }
import ./inking
import ./tracer

pub fn coat_for(design: Design) -> Coat {
  // No dab of ink is anywhere that the keeper has brushed plain.
  claim every point: Point {
    if design.is_plain_at(point) {
      every stripe in result.stripes { not stripe.covers(point) }
    }
  }

  // The rules about seams are kept at every stitch of every seam.
  claim every seam in suit.seams {
    every stitch in seam.stitches { result.cloth.stitches.has(stitch) }
  }

  // The spacing is the one that was chosen. Only the fine brush can take it lower, to 58%, and only
  // the broad one higher, to 160%. These are hundredths of a pixel, and it's rounded to a tenth.
  spec lowest = if design.marks.any(mark => mark.brush == :fine) { 58 } else { 100 }
  spec highest = if design.marks.any(mark => mark.brush == :broad) { 160 } else { 100 }
  claim every point: Point {
    chosen = design.style.spacing
    chosen * lowest - 5 <= result.cloth.spacing.at(point) * 10 <= chosen * highest + 5
  }

  guide = Guide.of(design)
  var coat = Coat(guide.cloth)

  // A stripe that broke a rule would be left out. It's tested that the tracer proposes none.
  _ = coat.fill(proposals(design, guide))
  prove every point: Point {
    if design.is_plain_at(point) {
      every stripe in coat.stripes { not stripe.covers(point) }
    }
  } by {
    plain_areas_stay_plain(coat, point)
  }

  coat
}

// Unless the style asks for a stripe on each direction line, only the first line starts one, so
// that adding another disturbs as little as it can.
fn proposals(design: Design, guide: Guide) -> List<Stripe> {
  var lines = design.marks_of(:direction)
  if not design.style.stripes_each_line { lines.truncate(1) }
  middles = lines.filter_map(line => line.middle())
  if middles.is_empty() { return [] }
  inking.ink(tracer.trace(guide, middles), guide)
}
