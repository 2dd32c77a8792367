import random
import ../helpers/coats {
  crossings, expect_drawing_keeps_the_rules, fingerprint_of_middles, loose_forks, middle_of,
  spacing_at,
}
import ../helpers/designs { mark, on_each_line }
import ../rules/coat
import ../rules/stripe { Stripe }
import ../shapes/curves { distance_to_line, heading_at, resampled }
import ../shapes/suit
import ../shapes/vector { Vector, xy }
import ./design { Brush, BrushRadius, Design, Mark, Spot, Style }
import ./grow { coat_for, has_every_proposal }
import ./guide { depth_at }

fn between_marks(spacing: design.BaseSpacing, upper: Int, lower: Int) -> Design {
  plain = [upper, lower].map(y => mark(:plain, "100,{y} 800,{y}", radius: 40))
  marks = [mark(:direction, "400,300 400,400 400,500")] + plain
  Design { marks, style: Style { spacing, seed: 36 } }
}

// The fingerprints are of all the stripes that these had while their strips were bare.
test "a strip between two plain marks gets stripes, and the others stay where they were" {
  (drawn, fewest, earlier, known) = each(
    (between_marks(48, 330, 475), 7, 21, "8e1c4cd2931a"),
    (between_marks(27, 342, 462), 12, 46, "a94a39408bb6"),
  )
  design = each(drawn, on_each_line(drawn))
  coat = coat_for(design)
  expect fingerprint_of_middles(coat.stripes[..earlier]) == known
  expect crossings(coat, 402.0, 150.0, 680.0).size >= fewest
  expect_drawing_keeps_the_rules(design)
}

// A design, with the line down the middle of a strip that it leaves unpainted.
data Strip { design: Design, middle: List<Vector>, width: F64 }

// A mark that follows the line, this far to one side of it.
fn along(line: [Vector], aside: F64, brush: Brush, radius: BrushRadius) -> Mark {
  spots =
    List.filled_by(line.size, at => Spot.near(line[at] + heading_at(line, at).sideways() * aside))
  Mark { brush, radius, spots }
}

// It's often as narrow and as short as can be. One in four has the outline of the suit's back for
// one of its sides. The strips of some seeds are pinned, so keep the order of the choices.
fn any_strip(seed: u32) -> Strip {
  var rng = random.new(seed)
  (way, flow) = any_headings(edit rng)
  style = any_style(edit rng, seed)

  // The extra pixel is for the rounding of the marks.
  (width, radius) = (41.0 + F64(often_zero(edit rng, 60)), 12 + rng.below(45))
  is_on_the_back = rng.below(4) == 0
  (painted, scale) = any_painting(edit rng)
  length = max([3.0 * F64(style.spacing) * scale, 320.0][rng.below(2)], width)
  center = xy(280.0 + rng.float() * 380.0, 340.0 + rng.float() * 160.0)

  (middle, plain_marks) = if is_on_the_back {
    under_the_back(width, radius)
  } else {
    boxed_in(center, way, length, width, radius)
  }

  var marks: List<Mark> = [along(ends_of(center, flow, 60.0), 0.0, :direction, 30)]
  if painted is some(brush) { marks.push(along(middle, 0.0, brush, 56)) }
  Strip { design: Design { marks: marks + plain_marks, style }, middle, width }
}

// The way that the strip runs, which is often level or upright, and the way that the stripes do,
// which is often straight along it or across it.
fn any_headings(edit rng: random.Rng) -> (Vector, Vector) {
  way = Vector.at_angle([0.0, 1.5708, rng.float() * 6.3][rng.below(3)])
  (way, way.turned([0.0, 1.5708, 1.5708, rng.float() * 6.3][rng.below(4)]))
}

// Half of these have the widest spacing, which is the hardest to fit in.
fn any_style(edit rng: random.Rng, seed: u32) -> Style {
  spacing = [48, 18 + rng.below(31)][rng.below(2)]
  boldness = 25 + rng.below(51)
  waviness = often_zero(edit rng, 101)
  Style { spacing, boldness, waviness, seed, stripes_each_line: rng.below(2) == 0 }
}

// The brush that's been over the strip, if any has, and how that scales its spacing.
fn any_painting(edit rng: random.Rng) -> (Brush?, F64) {
  match rng.below(4) {
    0 => (:broad, 1.6)
    1 => (:fine, 0.58)
    else => (none, 1.0)
  }
}

fn often_zero(edit rng: random.Rng, limit: Int) -> Int { rng.below(2) * rng.below(limit) }

// The middle of a strip along the suit's back, and the plain mark that's below it.
fn under_the_back(width: F64, radius: BrushRadius) -> (List<Vector>, List<Mark>) {
  back = resampled(suit.outline, 12.0)
    .filter(place => place.x < 780.0 and place.y < 300.0)
    .sorted_by(place => place.x.to_int_clamped(0, 1000))
  middle = along(back, width / 2.0, :plain, 12).line()
  (middle, [along(middle, width / 2.0 + F64(radius), :plain, radius)])
}

// The middle of a straight strip, and the plain marks along its two sides and across its two ends.
fn boxed_in(
  center: Vector,
  way: Vector,
  length: F64,
  width: F64,
  radius: BrushRadius,
) -> (List<Vector>, List<Mark>) {
  middle = resampled(ends_of(center, way, length / 2.0), 12.0)
  aside = width / 2.0 + F64(radius)
  sides = [aside, -aside].map(offset => along(middle, offset, :plain, radius))
  ends = ends_of(center, way, length / 2.0 + F64(radius))
    .map(end => along(ends_of(end, way.sideways(), aside), 0.0, :plain, radius))
  (middle, sides + ends)
}

// The ends of a straight line that reaches this far each way from its center.
fn ends_of(center: Vector, way: Vector, reach: F64) -> List<Vector> {
  [center - way * reach, center + way * reach]
}

// A short stripe only counts where it's a pixel wide. A longer one can be a hair if it's very fine,
// but designs had those before, so they can't be made any wider.
fn showing_of(stripe: Stripe, coat: coat.Coat) -> List<Vector> {
  is_short = stripe.dabs.size * 400 < coat.cloth.spacing.at(stripe.start()) * 13
  stripe.dabs
    .filter(dab => dab.ink.radius >= 5 or not is_short)
    .map(dab => Vector.of(dab.ink.center))
}

// The places down the strip's middle that are far from all of its own stripes. A seam can keep a
// stripe a little farther off. No stripe may start within a spacing of one beyond the marks, so
// places that are that near to one don't count.
fn bare_places(strip: Strip) -> List<Vector> {
  coat = coat_for(strip.design)
  inked = coat.stripes.flat_map(stripe => showing_of(stripe, coat))
  all = coat.stripes.flat_map(stripe => middle_of(stripe.dabs))
  own = inked.filter(place => distance_to_line(place, strip.middle) < strip.width / 2.0)
  beyond = all.filter(place => distance_to_line(place, strip.middle) > strip.width / 2.0)
  plain_marks = strip.design.marks_of(:plain)
  resampled(strip.middle, 5.0).filter(place => {
    spacing = spacing_at(coat, place)
    farthest = spacing * 1.25 + if suit.distance_to_seam(place) < spacing { 7.0 } else { 0.0 }
    depth_at(place) >= 19.0
      and plain_marks.all(plain => distance_to_line(place, plain.line()) >= plain.reach() + 19.0)
      and own.all(other => other.distance_to(place) > farthest)
      and beyond.all(other => other.distance_to(place) > spacing + 2.0)
  })
}

test "any strip that's 40 pixels wide and three spacings long is striped from end to end" (
  seed: u32,
) {
  set_time_limit(120s)
  expect bare_places(any_strip(seed)) == []
}

test "the stripes of any strip keep the rules" (seed: u32) {
  set_time_limit(120s)
  design = any_strip(seed).design
  expect has_every_proposal(design) and loose_forks(coat_for(design)) == []
  expect_drawing_keeps_the_rules(design)
}

// The counts and the fingerprint were taken while strips could stay bare.
test "a strip's stripes move none that a design had before" {
  set_time_limit(120s)
  counts = [29, 23, 21, 28, 37, 37, 26, 24, 27, 32, 17, 39, 33, 42, 36, 19]
  var earlier = List<Stripe>()
  for seed, count in counts {
    earlier.extend(coat_for(any_strip(u32(seed)).design).stripes[..count])
  }

  expect fingerprint_of_middles(earlier) == "ed2c6abf79e3"
}
