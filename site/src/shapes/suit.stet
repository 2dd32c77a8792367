// The sewing pattern for one side of the suit, which faces right. The other side is cut from the
// same pattern, as its mirror image.
import ../rules/geometry { Point, distance_squared }
import ../rules/panels { Panel }
import ./curves { curve, is_inside, points, resampled }
import ./vector { Vector, tenths, xy }

pub const outline: List<Vector> = curve("""
  790,76 830,98 862,142 898,196 938,246 960,292 948,338 906,356 862,338 818,310 792,318 770,364
  740,424 716,484 688,538 674,590 681,636 671,680 680,722 680,722 562,722 562,722 570,682 558,640
  563,596 548,566 548,566 505,577 440,588 382,574 338,548 338,548 312,574 288,618 276,668 285,722
  285,722 164,722 164,722 172,678 155,626 158,566 132,506 112,436 113,360 145,295 205,260 275,252
  350,270 430,286 496,272 540,242 578,194 642,134 716,92 790,76
  """)

// Where the keeper looks out, on the near side.
pub const face_center = xy(688.0, 296.0)

const stitch_length = 2.0

fn sewn(text: Str) -> List<Vector> {
  cut = resampled(curve(text), stitch_length)
  hemmed(hemmed(cut).reversed()).reversed()
}

// Adds a stitch at the point where a cut comes onto the suit, unless it starts there.
fn hemmed(take cut: List<Vector>) -> List<Vector> {
  at = cut.find_where(stitch => is_inside(stitch, outline)) else panic("a seam is on the suit")
  if at == 0 { return cut }
  way_in = resampled(cut[at - 1..=at], 1.0 / tenths).map(place => place.snapped())
  if way_in.first_where(place => is_inside(place, outline)) is some(hem) { cut.insert(at, hem) }
  cut
}

// Each seam runs a little past the outline. All but the collar start in the middle of the flank.
const collar = sewn("786,60 768,150 764,250 792,350")
const saddle = sewn("420,440 446,380 478,320 498,256")
const chest = sewn("420,440 520,452 630,440 760,410")
const girth = sewn("420,440 446,490 478,540 496,596")
const haunch = sewn("420,440 320,428 215,410 96,380")

pub table Part | label: Str {
  hood         | "Hood"
  shoulders    | "Shoulders"
  rump         | "Rump"
  front_leg    | "Front leg"
  back_leg     | "Back leg"
}

// The cloth that a part is cut from, before it's trimmed to the outline.
pub fn Part.edge(self) -> List<Vector> {
  match self {
    :hood => collar + points("980,400 980,60")
    :shoulders => saddle + points("520,60") + collar + chest.reversed()
    :rump => saddle + points("96,220") + haunch.reversed()
    :front_leg => chest + points("760,750 496,750") + girth.reversed()
    :back_leg => girth + points("496,750 96,750") + haunch.reversed()
  }
}

const all_panels: List<Panel> =
  Part.all.map(part => Panel { edge: part.edge().map(corner => corner.point()) })

pub fn Part.panel(self) -> read Panel { all_panels[Int(self)] }

pub data Seam { parts: (Part, Part), stitches: List<Point> }

pub fn Seam.is_on_both_panels(self) -> Bool {
  @parts.0.panel().has_all(@stitches) and @parts.1.panel().has_all(@stitches)
}

fn seam(first: Part, second: Part, cut: [Vector]) -> Seam {
  on_the_suit = cut.filter(stitch => is_inside(stitch, outline))
  Seam { parts: (first, second), stitches: on_the_suit.map(stitch => stitch.point()) }
}

pub const seams: List<Seam> = [
  seam(:hood, :shoulders, collar),
  seam(:shoulders, :rump, saddle),
  seam(:shoulders, :front_leg, chest),
  seam(:front_leg, :back_leg, girth),
  seam(:rump, :back_leg, haunch),
]

pub const stitches: List<Point> = seams.flat_map(seam => seam.stitches)

// The prover can't trace the curves, so the build works this out for it.
const are_all_on_both_panels: Bool = seams.all(seam => seam.is_on_both_panels())

// What's claimed of partners depends on this.
pub proof fn both_panels_have_each_stitch() { claim are_all_on_both_panels }

pub fn distance_to_seam(place: Vector) -> F64 {
  point = place.point()
  var least = Int.max_value()
  for stitch in stitches { least = min(least, distance_squared(point, stitch)) }
  F64(least).sqrt() / tenths
}
