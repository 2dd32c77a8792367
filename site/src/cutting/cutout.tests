import random
import ../helpers/designs { broad_doodle, doodle, doodle_from }
import ../helpers/outlines { Inking, closed }
import ../helpers/plans { chosen, laid_out, laid_out_somehow }
import ../shapes/bands { bands_of }
import ../shapes/curves { distance_to_line, heading_at, resampled }
import ../stripes/design { Design }
import ../stripes/grow { coat_for }
import ../stripes/samples
import ./settings { Settings }

fn Cutout.has_run_on_at(self, place: Vector) -> Bool {
  @run_ons.any(end => end.center.distance_to(place) < end.radius)
    and not is_inside(place, @suit_outline)
}

fn expect_the_coat_on(placed: Placed, plan: Plan, coat: Coat) {
  cutout = cut_out(placed, plan, coat)
  (designed, printed) = (Inking.of(bands_of(coat)), Inking.of(cutout.bands))
  sewing = sewing_line_of(placed.piece.part)
  allowance = F64(plan.settings.allowance_mm) / plan.settings.mm_per_pixel()
  for at in 0..sewing.size by 3 {
    for depth in [-3.1, -0.3, 0.3, 0.97] {
      place =
        sewing[at] - heading_at(sewing, at).sideways() * (allowance * depth) + xy(0.013, 0.007)
      expect printed.has(placed.on_cloth(place)) == designed.has(place)
      expect not (is_inside(place, suit.outline) and cutout.has_run_on_at(placed.on_cloth(place)))
    }
  }
}

test "a piece shows the coat on both sides of its sewing line" (seed: u32, settings: Settings) {
  set_time_limit(120s)
  var rng = random.new(seed)
  plan = laid_out_somehow(settings)
  expect_the_coat_on(plan.pieces[rng.below(10)], plan, coat_for(doodle_from(edit rng, seed)))
}

fn expect_plain_marks_bare(design: Design, plan: Plan) {
  (coat, scale) = (coat_for(design), plan.settings.mm_per_pixel())
  for placed in plan.pieces {
    cutout = cut_out(placed, plan, coat)
    for plain in design.marks_of(:plain) {
      (line, reach) = (placed.all_on_cloth(plain.line()), plain.reach() * scale)
      expect cutout.bands.all(band => band.all(corner => distance_to_line(corner, line) > reach))
      expect cutout.run_ons.all(end => distance_to_line(end.center, line) > reach + end.radius)
    }
  }
}

test "Barcode's belly stays plain, even in the widest allowance" {
  expect_plain_marks_bare(samples.grevys, laid_out(chosen(150, 30, 150)))
}

test "the quagga's legs stay plain, where the marks run off the suit" {
  expect_plain_marks_bare(samples.quagga, laid_out(chosen(90, 30, 150)))
}

// Goes along the square end of each stripe that leaves the suit. Wherever that's within 5 mm of the
// outline, there has to be ink for 5 mm more. Returns how many such places there were.
fn expect_stripes_to_run_on(design: Design) -> Int {
  (coat, plan) = (coat_for(design), laid_out(chosen(90, 30, 150)))
  (five_mm, all) = (5.0 / plan.settings.mm_per_pixel(), cutouts_of(plan, coat))
  var count = 0
  for stripe in coat.stripes {
    for dabs in [stripe.dabs, stripe.dabs.reversed()] {
      (end, radius) = (Vector.of(dabs[0].ink.center), F64(dabs[0].ink.radius) / tenths)
      ahead = (end - Vector.of(dabs[1].ink.center)).unit()
      if radius < 2.0 or is_inside(end, suit.outline) { continue }
      half = ahead.sideways() * (radius - 0.4)
      for place in resampled([end - half, end + half], 0.5) {
        onward = place + ahead * five_mm
        if distance_to_line(place, suit.outline) > five_mm or is_inside(onward, suit.outline) {
          continue
        }

        count += 1
        for placed in plan.pieces {
          cutout = all.first_where(cutout => cutout.piece == placed.piece) else panic("it's cut")
          on_cloth = placed.on_cloth(onward)
          expect cutout.has_run_on_at(on_cloth) or not is_inside(on_cloth, cutout.cutting_line)
        }
      }
    }
  }

  count
}

// In each of these, the corner of a band's square end is at the outline or inside it.
test "a broad stripe that leaves the suit at a slant runs on for 5 mm" {
  expect expect_stripes_to_run_on(broad_doodle(each(1, 2, 48, 71))) > 0
}

test "any stripe that leaves the suit runs on for 5 mm, unless it's tapering off" (
  seed: u32,
  is_broad: Bool,
) {
  set_time_limit(120s)
  _ = expect_stripes_to_run_on(if is_broad { broad_doodle(seed) } else { doodle(seed) })
}

test "a run-on touches no stripe but its own, or one that forks from it" (seed: u32) {
  set_time_limit(120s)
  coat = coat_for(broad_doodle(seed))
  for number, stripe in coat.stripes {
    for other_number, other in coat.stripes {
      if other_number == number or other.dabs.any(dab => dab.host == number) { continue }
      band = closed(band_around(other.dabs))
      expect run_ons_of(stripe).all(end => distance_to_line(end.center, band) > end.radius)
    }
  }
}

test "the face hole is 20 cm across, where the keeper looks out of the near shoulders" {
  face_height = each(90, 100, 150, 180)
  plan = laid_out(chosen(face_height, 15, 180))
  [cutout] = cutouts_of(plan, coat_for(Design {})).filter(cutout => cutout.face_hole is not none)
    else panic("there should be one face hole")
  hole = cutout.face_hole else panic("it has one")
  expect cutout.piece.name() == "Shoulders, near side" and hole.radius == 100.0
  expect is_inside(hole.center, cutout.sewing_line)
  expect distance_to_line(hole.center, closed(cutout.sewing_line)) > 130.0

  // The toe of the front leg is 8 pixels behind the face.
  to_toe =
    cutout.suit_outline[suit.outline.find(xy(680.0, 722.0)) else panic("a toe")] - hole.center
  expect (to_toe.y.abs() - F64(face_height * 10)).abs() < 0.01
  expect (to_toe.x.abs() - F64(face_height * 10) * 8.0 / 426.0).abs() < 0.01
}
