// Where the stripes go over a seam. A thin one can pass between two stitches, and its dabs don't
// touch each other, so this goes by its middle line and by the band that's drawn.
import ../rules/coat { Coat }
import ../rules/geometry { Point, Segment, span_of }
import ../rules/panels { stripes_near }
import ../rules/stripe { Stripe }
import ./bands { band_around }
import ./curves { distance_to_line, is_inside }
import ./vector { Vector }

// A stripe's edge is a little wavy, so one that runs along a seam may skip a few stitches.
const most_skipped = 3

// A stretch of a seam, by the numbers of its first and last spans.
pub data Run { first: Int, last: Int }

// What the page calls a matched pair. It's a stretch of a seam that one stripe lies on, and the
// place there where its thread is tied.
pub data Pair { stripe: Int, run: Run, place: Vector }

fn Run.has(self, at: Int) -> Bool { @first <= at <= @last }

// Whether the stripe's middle crosses this span of the seam, or it's drawn on the span's first
// stitch.
spec fn meets_seam(stripe: Stripe, stitches: [Point], at: Int) -> Bool {
  opaque

  0 <= at < stitches.size
    and (stripe.crosses(span_of(stitches, at)) or is_drawn_on(stripe, stitches[at]))
}

spec fn is_drawn_on(stripe: Stripe, stitch: Point) -> Bool {
  is_inside(Vector.of(stitch), band_around(stripe.dabs))
}

// The stripe meets the seam at both ends of the run, and in between is always back within four
// stitches.
spec fn is_visit(run: Run, stripe: Stripe, stitches: [Point]) -> Bool {
  run.first <= run.last
    and meets_seam(stripe, stitches, run.first)
    and meets_seam(stripe, stitches, run.last)
    and every at in run.first..run.last { not stays_away(stripe, stitches, at + 1, at + 4) }
}

// It hasn't only just left the seam before the run, and doesn't come straight back after it.
spec fn is_whole(run: Run, stripe: Stripe, stitches: [Point]) -> Bool {
  stays_away(stripe, stitches, run.first - 4, run.first - 1)
    and stays_away(stripe, stitches, run.last + 1, run.last + 4)
}

spec fn stays_away(stripe: Stripe, stitches: [Point], first: Int, last: Int) -> Bool {
  every at in first..=last { not meets_seam(stripe, stitches, at) }
}

// The place is a stitch of the run that the stripe is drawn on, or else where its middle crosses.
spec fn is_tied_on(place: Vector, run: Run, stripe: Stripe, stitches: [Point]) -> Bool {
  opaque

  any at in 0..stitches.size {
    span = span_of(stitches, at)
    is_inked = is_drawn_on(stripe, stitches[at]) and identical(place, Vector.of(stitches[at]))
    is_crossed = any step in 0..stripe.dabs.size {
      stripe.step_crosses(step, span) and identical(place, meeting_place(span, stripe.step(step)))
    }

    run.has(at) and (is_inked or is_crossed)
  }
}

spec fn Pair.is_true_of(self, stripe: Stripe, stitches: [Point]) -> Bool {
  opaque

  is_visit(@run, stripe, stitches)
    and is_whole(@run, stripe, stitches)
    and is_tied_on(@place, @run, stripe, stitches)
}

// There's one pair for each time that a stripe meets the seam, and no others.
pub spec fn are_the_pairs(pairs: [Pair], stitches: [Point], coat: Coat) -> Bool {
  opaque

  none_is_extra = every pair in pairs {
    0 <= pair.stripe < coat.stripes.size and pair.is_true_of(coat.stripes[pair.stripe], stitches)
  }

  none_is_missing = every number in 0..coat.stripes.size {
    every at in 0..stitches.size {
      if coat.stripes[number].crosses(span_of(stitches, at)) { count_at(pairs, number, at) == 1 }
    }
  }

  none_is_repeated = every number: Int, at: Int { count_at(pairs, number, at) <= 1 }
  none_is_extra and none_is_missing and none_is_repeated
}

spec fn count_at(pairs: [Pair], number: Int, at: Int) -> Int {
  pairs.count(pair => pair.stripe == number and pair.run.has(at))
}

pub fn pairs_along(stitches: [Point], coat: Coat) -> List<Pair> {
  claim are_the_pairs(result, stitches, coat)
  claim every pair in result { stripes_near(stitches, coat).has(pair.stripe) }

  near = stripes_near(stitches, coat)
  var pairs = List<Pair>()
  for done, number in near {
    invariant every other in 0..coat.stripes.size {
      every at in 0..stitches.size {
        if coat.stripes[other].crosses(span_of(stitches, at)) {
          count_at(pairs, other, at) == if near[..done].has(other) { 1 } else { 0 }
        }
      }
    }

    invariant every other: Int, at: Int {
      count_at(pairs, other, at) <= if near[..done].has(other) { 1 } else { 0 }
    }

    invariant every pair in pairs {
      near.has(pair.stripe) and pair.is_true_of(coat.stripes[pair.stripe], stitches)
    }

    pairs.extend(pairs_of(coat.stripes[number], number, stitches))
  }

  pairs
}

fn pairs_of(stripe: Stripe, number: Int, stitches: [Point]) -> List<Pair> {
  claim every pair in result { pair.stripe == number and pair.is_true_of(stripe, stitches) }
  claim every at: Int { count_at(result, number, at) <= 1 }
  claim every at in 0..stitches.size {
    if stripe.crosses(span_of(stitches, at)) { count_at(result, number, at) == 1 }
  }

  band = band_around(stripe.dabs)
  runs_under(stripe, band, stitches)
    .map(run => Pair { stripe: number, run, place: place_to_tie(run, stripe, band, stitches) })
}

fn runs_under(stripe: Stripe, band: [Vector], stitches: [Point]) -> List<Run> {
  proved require identical(band, band_around(stripe.dabs)[..])
  claim every run in result {
    is_visit(run, stripe, stitches) and is_whole(run, stripe, stitches)
  }

  claim every at: Int { result.count(run => run.has(at)) <= 1 }
  claim every at in 0..stitches.size {
    if meets_seam(stripe, stitches, at) { result.count(run => run.has(at)) == 1 }
  }

  var runs = List<Run>()
  for at, stitch in stitches {
    invariant every run in runs { run.first <= run.last < at }
    invariant every run in runs { is_visit(run, stripe, stitches) }

    // Each run is whole, as far as the seam has been followed.
    invariant every run in runs {
      stays_away(stripe, stitches, run.first - 4, run.first - 1)
        and stays_away(stripe, stitches, run.last + 1, min(run.last + 4, at - 1))
    }

    invariant stays_away(stripe, stitches, (runs.last()?.last else -1) + 1, at - 1)
    invariant every earlier in 0..at {
      if meets_seam(stripe, stitches, earlier) { runs.count(run => run.has(earlier)) == 1 }
    }

    invariant every later in 0..runs.size {
      every earlier in 0..later { runs[earlier].last + 4 < runs[later].first }
    }

    is_on_seam = stripe.crosses(span_of(stitches, at)) or is_inside(Vector.of(stitch), band)
    prove is_on_seam == meets_seam(stripe, stitches, at)
    if not is_on_seam { continue }
    if runs.last() is some(run) and at - run.last <= most_skipped + 1 {
      runs[runs.size - 1].last = at
    } else {
      runs.push(Run { first: at, last: at })
    }
  }

  runs
}

// That's the middle one of the stitches under the stripe, if it's a pixel or more inside the ink.
// Otherwise it's where the stripe's middle crosses, if it does.
fn place_to_tie(run: Run, stripe: Stripe, band: [Vector], stitches: [Point]) -> Vector {
  proved require identical(band, band_around(stripe.dabs)[..])
  claim is_tied_on(result, run, stripe, stitches)

  inked = stitches[run.first..=run.last].map(Vector.of).filter(stitch => is_inside(stitch, band))
  middle = inked.get((inked.size - 1) / 2)
  if middle is some(stitch) and distance_to_line(stitch, band) >= 1.0 { return stitch }
  crossing_in(run, stripe, stitches) else middle else panic("a run has ink or a crossing")
}

fn crossing_in(run: Run, stripe: Stripe, stitches: [Point]) -> Vector? {
  for at in run.first..=run.last {
    span = span_of(stitches, at)
    for step in 0..stripe.dabs.size {
      if stripe.step_crosses(step, span) { return meeting_place(span, stripe.step(step)) }
    }
  }

  none
}

// A point that two segments have in common, given that they meet.
fn meeting_place(a: Segment, b: Segment) -> Vector {
  (before, after) = (b.side_of(a.from), b.side_of(a.to))
  if before != after {
    return Vector.of(a.from).toward(Vector.of(a.to), F64(before) / F64(before - after))
  }

  // They're in line, and overlap between the inner two of their four ends.
  Vector.of([a.from, a.to, b.from, b.to].sorted_by(end => (end.x, end.y))[1])
}
