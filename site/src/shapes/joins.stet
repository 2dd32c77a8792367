// Where the stripes go over a seam. A thin one can pass between two stitches, and its dabs don't
// touch each other, so this goes by its middle line and by the band that's drawn.
import ../rules/coat { Coat }
import ../rules/geometry { Point, Segment, span_of }
import ../rules/panels { stripes_near }
import ../rules/stripe { Stripe }
import ./bands { band_around }
import ./curves { distance_to_line, is_inside }
import ./vector { Vector }

// A stripe's edge is a little wavy, so one that runs along a seam may skip a few stitches.
const most_skipped = 3

// A stretch of a seam, by the numbers of its first and last spans.
pub data Run { first: Int, last: Int }

// A stretch of a seam that one stripe lies on, and the place there where its thread is tied.
pub data Join { stripe: Int, run: Run, place: Vector }

fn Run.has(self, at: Int) -> Bool { @first <= at <= @last }

pub fn joins_along(stitches: [Point], coat: Coat) -> List<Join> {
  // However thin a stripe is, each place where its middle crosses is in exactly one of its joins.
  claim every number in 0..coat.stripes.size {
    every at in 0..stitches.size {
      if coat.stripes[number].crosses(span_of(stitches, at)) { count_at(result, number, at) == 1 }
    }
  }

  near = stripes_near(stitches, coat)
  var joins = List<Join>()
  for done, number in near {
    invariant every other in 0..coat.stripes.size {
      every at in 0..stitches.size {
        if coat.stripes[other].crosses(span_of(stitches, at)) {
          count_at(joins, other, at) == if near[..done].has(other) { 1 } else { 0 }
        }
      }
    }

    joins.extend(joins_of(coat.stripes[number], number, stitches))
  }

  joins
}

spec fn count_at(joins: [Join], number: Int, at: Int) -> Int {
  joins.count(join => join.stripe == number and join.run.has(at))
}

fn joins_of(stripe: Stripe, number: Int, stitches: [Point]) -> List<Join> {
  claim every join in result { join.stripe == number }
  claim every at in 0..stitches.size {
    if stripe.crosses(span_of(stitches, at)) { count_at(result, number, at) == 1 }
  }

  band = band_around(stripe.dabs)
  runs_under(stripe, band, stitches)
    .map(run => Join { stripe: number, run, place: place_to_tie(run, stripe, band, stitches) })
}

fn runs_under(stripe: Stripe, band: [Vector], stitches: [Point]) -> List<Run> {
  claim every at in 0..stitches.size {
    if stripe.crosses(span_of(stitches, at)) { result.count(run => run.has(at)) == 1 }
  }

  var runs = List<Run>()
  for at, stitch in stitches {
    invariant every run in runs { run.first <= run.last < at }
    invariant every earlier in 0..at {
      if stripe.crosses(span_of(stitches, earlier)) { runs.count(run => run.has(earlier)) == 1 }
    }

    invariant every later in 0..runs.size {
      every earlier in 0..later { runs[earlier].last < runs[later].first }
    }

    is_on_seam = stripe.crosses(span_of(stitches, at)) or is_inside(Vector.of(stitch), band)
    if not is_on_seam { continue }
    if runs.last() is some(run) and at - run.last <= most_skipped + 1 {
      runs[runs.size - 1].last = at
    } else {
      runs.push(Run { first: at, last: at })
    }
  }

  runs
}

// That's the middle one of the stitches under the stripe, if it's a pixel or more inside the ink.
// Otherwise it's where the stripe's middle crosses, if it does.
fn place_to_tie(run: Run, stripe: Stripe, band: [Vector], stitches: [Point]) -> Vector {
  inked = stitches[run.first..=run.last].map(Vector.of).filter(stitch => is_inside(stitch, band))
  middle = inked.get((inked.size - 1) / 2)
  if middle is some(stitch) and distance_to_line(stitch, band) >= 1.0 { return stitch }
  crossing_in(run, stripe, stitches) else middle else panic("a run has ink or a crossing")
}

fn crossing_in(run: Run, stripe: Stripe, stitches: [Point]) -> Vector? {
  for at in run.first..=run.last {
    span = span_of(stitches, at)
    for step in 0..stripe.dabs.size {
      if stripe.step_crosses(step, span) { return meeting_place(span, stripe.step(step)) }
    }
  }

  none
}

// A point that two segments have in common, given that they meet.
fn meeting_place(a: Segment, b: Segment) -> Vector {
  (before, after) = (b.side_of(a.from), b.side_of(a.to))
  if before != after {
    return Vector.of(a.from).toward(Vector.of(a.to), F64(before) / F64(before - after))
  }

  // They're in line, and overlap between the inner two of their four ends.
  Vector.of([a.from, a.to, b.from, b.to].sorted_by(end => (end.x, end.y))[1])
}
