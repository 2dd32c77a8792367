import random
import ../helpers/coats { middle_of }
import ../helpers/designs { doodle, mark }
import ../helpers/outlines { is_filled }
import ../helpers/stripes { coat_with, turning_dabs }
import ../rules/geometry { Disc, span_of }
import ../rules/stripe { Dab, Stripe }
import ../stripes/grow { coat_for }
import ../stripes/guide { depth_at }
import ../stripes/samples
import ./curves { distance_to_line, heading_at, length_of, resampled }

fn StripedPart.stripes_at(self, place: Vector) -> List<Int> {
  @prints.filter(print => is_inside(place, print.band)).map(print => print.stripe)
}

test "at each stitch both parts show the same one stripe, or neither shows any" (seed: u32) {
  set_time_limit(120s)
  var design = samples.starter
  design.style.seed = seed
  layout = Layout.of(coat_for(design))
  for seam in suit.seams {
    (near, far) = (layout.parts[Int(seam.parts.0)], layout.parts[Int(seam.parts.1)])
    for stitch in seam.stitches {
      stripes = near.stripes_at(Vector.of(stitch))
      expect stripes.size <= 1 and stripes == far.stripes_at(Vector.of(stitch))
    }
  }
}

// Places a tenth of a pixel apart, through every stitch of each seam to just short of the outline.
fn seam_walks() -> List<List<Vector>> {
  suit.cutting_lines.map(line => {
    stitches = line.map(stitch => stitch.snapped())
    var walk = stitches[..1].list()
    for at in 1..stitches.size { walk.extend(resampled(stitches[at - 1..=at], 0.1)[1..]) }
    walk.filter(place => {
      depth_at(place) > 15.0
        or (is_inside(place, suit.outline) and distance_to_line(place, suit.outline) > 0.2)
    })
  })
}

// The unbroken stretches of a walk that the stripe is drawn on.
fn stretches_under(stripe: Stripe, walk: [Vector]) -> List<List<Vector>> {
  band = band_around(stripe.dabs)
  var stretches = List<List<Vector>>(), last_inked = 0
  for start in 0..walk.size by 100 {
    is_near = stripe.dabs.any(dab => {
      Vector.of(dab.ink.center).distance_to(walk[start]) < F64(dab.ink.radius) / 10.0 + 15.0
    })

    if not is_near { continue }
    for at in start..min(start + 100, walk.size) {
      if not is_inside(walk[at], band) { continue }
      if stretches.is_empty() or at > last_inked + 1 { stretches.push([]) }
      stretches[stretches.size - 1].push(walk[at])
      last_inked = at
    }
  }

  stretches
}

// Holds the threads up to the stripes as they're drawn, without asking how they were found.
fn expect_threads_match_drawing(coat: Coat, walks: [List<Vector>]) {
  layout = Layout.of(coat)
  for position, paired in layout.seams {
    (walk, parts) = (walks[position], paired.seam.parts)
    (near, far) = (layout.parts[Int(parts.0)], layout.parts[Int(parts.1)])

    // Both ends of a thread are on its stripe and no other, at the seam.
    for pair in paired.pairs {
      place = pair.place
      expect is_inside(place, suit.outline) and distance_to_line(place, walk) < 0.5
      expect near.stripes_at(place) == [pair.stripe] and far.stripes_at(place) == [pair.stripe]
    }

    for number, stripe in coat.stripes {
      threads = paired.pairs.filter(pair => pair.stripe == number).map(pair => pair.place)
      stretches = stretches_under(stripe, walk)
      expect_one_thread_each_time(stripe, threads, stretches)
      for striped in [near, far] {
        expect stretches.is_empty() or striped.prints.any(print => print.stripe == number)
      }
    }
  }
}

fn expect_one_thread_each_time(stripe: Stripe, threads: [Vector], stretches: [List<Vector>]) {
  // Ink that comes back within 10 pixels may share a thread.
  var visits = List<List<Vector>>()
  for stretch in stretches {
    expect threads.count(thread => distance_to_line(thread, stretch) < 0.5) <= 1
    comes_back = visits.last()?.last() is some(left) and left.distance_to(stretch[0]) <= 10.1
    if not comes_back { visits.push([]) }
    visits[visits.size - 1].extend(stretch)
  }

  // It only barely touches if it lies on no more than 2 pixels of the seam, and its middle doesn't
  // cross.
  middle = middle_of(stripe.dabs)
  for visit in visits {
    is_plain = stretches.any(stretch => visit.has(stretch[0]) and length_of(stretch) > 2.1)
    crosses = visit.any(place => distance_to_line(place, middle) < 0.05)
    if is_plain or crosses {
      expect threads.any(thread => distance_to_line(thread, visit) < 0.5)
    }
  }
}

test "the threads match the drawn stripes of any doodle, bold or thin" (seed: u32) {
  set_time_limit(120s)
  var design = doodle(seed)
  walks = seam_walks()
  expect_threads_match_drawing(coat_for(design), walks)

  design.marks.push(mark(:fine, "100,380 420,440 760,410 770,100", radius: 56))
  design.style.boldness = 25
  expect_threads_match_drawing(coat_for(design), walks)
}

// It's bound to be near a seam, often near one's end, and often almost in line with it. Its width
// is anything from a hair's, and may grow as quickly as a stripe's does beside a plain area.
fn stripe_near(walk: [Vector], edit rng: random.Rng) -> Stripe {
  at = [rng.below(30), rng.below(walk.size), walk.size - 1 - rng.below(30)][rng.below(3)]
  slant = if rng.below(3) == 0 { rng.normal() * 0.1 } else { rng.float() * 6.3 }
  heading = heading_at(walk, at).turned(slant)
  radius = 1 + rng.below([5, 20, 100][rng.below(3)])
  growth = if rng.below(3) == 0 { rng.below(25) } else { 0 }
  aside = if rng.below(3) == 0 { F64(radius) / 10.0 * rng.float() * 1.3 } else { 0.0 }
  middle = walk[at] + heading * (rng.float() * 4.0) + heading.sideways() * aside
  dabs = List.filled_by(31, step => {
    center = (middle + heading * (F64(step - 15) * 4.0)).point()
    Dab { ink: Disc { center, radius: (radius + (step - 15) * growth).clamp(1, 120) } }
  })

  Stripe { dabs, seed: 15 }
}

fn bare_coat() -> Coat { coat_with(stitches: suit.stitches) }

fn try_single_stripes(seed: u32) {
  var rng = random.new(seed)
  walks = seam_walks()
  bare = bare_coat()
  for _ in 0..40 {
    var coat = copy bare
    if coat.add(stripe_near(walks[rng.below(5)], edit rng)) {
      expect_threads_match_drawing(coat, walks)
    }
  }
}

test "the threads match a stripe of any width, at any angle, anywhere along a seam" (seed: u32) {
  set_time_limit(120s)
  try_single_stripes(seed)
}

// In each of these a hair crosses a seam, and then swells until its edge grazes the seam's end.
test "a thread isn't tied to a speck of ink at the outline" {
  try_single_stripes(25957)
  try_single_stripes(707236162)
}

// How many times the stripe meets the seam, by README.md's rule of four stitches.
fn visits_by(stripe: Stripe, seam: Seam) -> Int {
  band = band_around(stripe.dabs)
  meets = List.filled_by(seam.stitches.size, at => {
    is_filled(Vector.of(seam.stitches[at]), band) or stripe.crosses(span_of(seam.stitches, at))
  })

  List
    .filled_by(meets.size, at => meets[at] and not meets[max(at - 4, 0)..at].has(true))
    .count(is_arriving => is_arriving)
}

test "a stripe that turns on a seam has a thread for each visit, and all its ink can be pointed at" (
  seed: u32,
) {
  set_time_limit(120s)
  var rng = random.new(seed), coat = bare_coat()
  turn =
    Vector.of(suit.stitches[rng.below(suit.stitches.size)]) + xy(rng.normal(), rng.normal()) * 12.0
  stripe = Stripe { dabs: turning_dabs(turn, edit rng), seed: 0 }
  if not coat.add(stripe) { return }
  (layout, band) = (Layout.of(coat), band_around(stripe.dabs))
  expect layout.seams.map(it => it.pairs.size) == suit.seams.map(seam => visits_by(stripe, seam))
  for _ in 0..100 {
    place = turn + xy(rng.normal(), rng.normal()) * 20.0
    is_inked = is_filled(place, band) and is_filled(place, suit.outline)
    expect layout.stripe_at(place, 0.0) == if is_inked { some(0) } else { none }
  }
}
