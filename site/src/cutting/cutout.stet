// All that's printed for one piece, in the cloth's millimeters.
import ../rules/coat { Coat }
import ../rules/panels { stripes_between }
import ../rules/stripe { Stripe }
import ../shapes/bands { band_around }
import ../shapes/curves { Bounds, is_inside }
import ../shapes/suit
import ../shapes/vector { Vector, tenths, xy }
import ./marks { Label, labels_of, notches_of }
import ./plan { Piece, Placed, Plan }
import ./sewing { sewing_line_of }

const face_hole_radius = 100.0

pub data Circle { center: Vector, radius: F64 }

pub data Cutout {
  piece: Piece,
  sewing_line: List<Vector>,
  cutting_line: List<Vector>,
  bands: List<List<Vector>>,  // Whole stripes, to be trimmed to the cutting line.
  run_ons: List<Circle>,      // These are also trimmed to what's outside `suit_outline`.
  suit_outline: List<Vector>,
  notches: List<List<Vector>>,
  labels: List<Label>,
  face_hole: Circle?,
}

// They're in the order of their names, and not as they lie.
pub fn cutouts_of(plan: Plan, coat: Coat) -> List<Cutout> {
  plan.pieces
    .sorted_by(placed => (Int(placed.piece.part), Int(placed.piece.side)))
    .map(placed => cut_out(placed, plan, coat))
}

fn cut_out(placed: Placed, plan: Plan, coat: Coat) -> Cutout {
  (allowance, scale) = (F64(plan.settings.allowance_mm), plan.settings.mm_per_pixel())
  sewing_line = sewing_line_of(placed.piece.part)
  (box, margin) = (Bounds.around(sewing_line), xy(allowance, allowance) / scale)
  numbers = stripes_between((box.low - margin).point(), (box.high + margin).point(), coat)
  has_face = placed.piece == Piece { part: :shoulders, side: :near }
  Cutout {
    piece: placed.piece,
    sewing_line: placed.all_on_cloth(sewing_line),
    cutting_line: plan.line(placed.line),
    bands: numbers.map(number => placed.all_on_cloth(band_around(coat.stripes[number].dabs))),
    run_ons: numbers
      .flat_map(number => run_ons_of(coat.stripes[number]))
      .map(end => Circle { center: placed.on_cloth(end.center), radius: end.radius * scale }),
    suit_outline: placed.all_on_cloth(suit.outline),
    notches: notches_of(placed, allowance),
    labels: labels_of(placed, allowance),
    face_hole: if has_face {
      Circle { center: placed.on_cloth(suit.face_center), radius: face_hole_radius }
    } else {
      none
    },
  }
}

// A band is cut square through its last dab. That's well past the outline, but if a broad stripe
// leaves at a slant, one of its corners isn't. The rest of the dab carries it on, and the coat's
// rules have already allowed for that ink.
fn run_ons_of(stripe: Stripe) -> List<Circle> {
  [stripe.dabs[0], stripe.dabs[stripe.dabs.size - 1]]
    .filter(dab => dab.host is none)
    .map(dab => Circle { center: Vector.of(dab.ink.center), radius: F64(dab.ink.radius) / tenths })
    .filter(end => not is_inside(end.center, suit.outline))
}
