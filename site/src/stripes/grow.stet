// From a design to its coat of stripes.
import ../rules/coat { Coat }
import ../rules/geometry { Point }
import ../rules/promises { plain_areas_stay_plain }
import ../rules/stripe { Stripe }
import ./design { Design }
import ./guide { Guide }
import ./inking
import ./tracer

pub fn coat_for(design: Design) -> Coat {
  // No dab of ink is anywhere that the keeper has brushed plain.
  claim every point: Point {
    if design.is_plain_at(point) {
      every stripe in result.stripes { not stripe.covers(point) }
    }
  }

  guide = Guide.of(design)
  var coat = Coat(guide.cloth)

  // A stripe that broke a rule would be left out, though the tests have never seen that happen.
  _ = coat.fill(proposals(design, guide))
  prove every point: Point {
    if design.is_plain_at(point) {
      every stripe in coat.stripes { not stripe.covers(point) }
    }
  } by {
    plain_areas_stay_plain(coat, point)
  }

  coat
}

// The first stripe starts in the middle of the first direction line, so that adding another line
// disturbs as little as it can.
fn proposals(design: Design, guide: Guide) -> List<Stripe> {
  first_line = design.marks_of(:direction).first()?.line() else return []
  middle = first_line.get(first_line.size / 2) else return []
  inking.ink(tracer.trace(guide, middle), guide)
}
