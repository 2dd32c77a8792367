// Cutting a coat into panels, and matching the stripes across the seams between them.
import ./coat { Coat }
import ./geometry { Point, Segment, clear_discs_share_nothing, cloth_height, cloth_width, is_within }
import ./stripe { Stripe, is_away_from }

// A piece of the suit. Its edge has all the stitches of the seams that it's sewn along.
pub data Panel { edge: List<Point> }

// A place where a stripe goes over a seam.
pub data Join { stripe: Int, stitch: Point }

data Box { left: Int = cloth_width, right: Int = 0, top: Int = cloth_height, bottom: Int = 0 }

fn Box.has(self, point: Point, margin: Int = 0) -> Bool {
  @left - margin <= point.x <= @right + margin and @top - margin <= point.y <= @bottom + margin
}

fn Box.is_reached_by(self, stripe: Stripe) -> Bool {
  claim every point: Point {
    if @has(point) and stripe.covers(point) { result }
  }

  prove every dab in stripe.dabs {
    every point: Point {
      if dab.ink.covers(point) { is_within(dab.ink.center, point, dab.ink.radius) }
    }
  }

  stripe.dabs.any(dab => @has(dab.ink.center, margin: dab.ink.radius))
}

fn Panel.box(self) -> Box {
  claim every point in @edge { result.has(point) }

  var box = Box {}
  for point in @edge {
    box = Box {
      left: min(box.left, point.x),
      right: max(box.right, point.x),
      top: min(box.top, point.y),
      bottom: max(box.bottom, point.y),
    }
  }

  box
}

// The numbers of the stripes to print on this panel, which is then trimmed to its edge.
pub fn Panel.stripes_of(self, coat: Coat) -> List<Int> {
  claim every number in result { 0 <= number < coat.stripes.size }
  claim every number in 0..coat.stripes.size {
    every point in @edge {
      if coat.stripes[number].covers(point) { result.has(number) }
    }
  }

  box = @box()
  var printed = List<Int>()
  for number, stripe in coat.stripes {
    if box.is_reached_by(stripe) { printed.push(number) }
  }

  printed
}

// Take any stitch that joins two panels, and any stripe that reaches it. Then among the stripes on
// the far panel, exactly one reaches that stitch.
pub proof fn each_stripe_has_one_partner(coat: Coat, far: Panel, stitch: Point, number: Int) {
  require coat.cloth.stitches.has(stitch), far.edge.has(stitch)
  require 0 <= number < coat.stripes.size, coat.stripes[number].covers(stitch)
  claim if far.stripes_of(coat) returns printed {
    printed.has(number)
      and every other in printed { coat.stripes[other].covers(stitch) == (other == number) }
  }

  prove every other in 0..coat.stripes.size {
    other == number or not coat.stripes[other].covers(stitch)
  } by {
    if other != number {
      no_stitch_is_shared(coat, stitch, max(number, other), min(number, other))
    }
  }
}

proof fn no_stitch_is_shared(coat: Coat, stitch: Point, later: Int, earlier: Int) {
  require coat.cloth.stitches.has(stitch), 0 <= earlier < later < coat.stripes.size

  spec a = coat.stripes[later]
  spec b = coat.stripes[earlier]
  claim not (a.covers(stitch) and b.covers(stitch))

  prove every at in 0..a.dabs.size {
    every other in 0..b.dabs.size {
      not (a.dabs[at].ink.covers(stitch) and b.dabs[other].ink.covers(stitch))
    }
  } by {
    prove a.dabs[at].host is none or is_away_from(a.dabs[at].ink, stitch)
    clear_discs_share_nothing(a.dabs[at].ink, b.dabs[other].ink, stitch)
  }
}

// A stripe's edge is a little wavy, so one that runs along a seam may skip a few stitches.
const most_skipped = 3

data Run { stripe: Int, first: Int, last: Int }

// Walks along a seam, and gives the middle of each run of stitches that one stripe covers.
pub fn joins_along(stitches: [Point], coat: Coat) -> List<Join> {
  // However thin a stripe is, it has a join if it goes over the seam.
  claim every number, stripe in coat.stripes {
    every step in 0..stripe.dabs.size {
      every at in 1..stitches.size {
        span = Segment { from: stitches[at - 1], to: stitches[at] }
        if stripe.crosses(step, span) { result.any(join => join.stripe == number) }
      }
    }
  }

  var runs = List<Run>()
  for at, stitch in stitches {
    stripe = coat.stripes.find_where(stripe => stripe.covers(stitch)) else continue
    if runs.last() is some(run) and run.stripe == stripe and at - run.last <= most_skipped + 1 {
      runs[runs.size - 1].last = at
    } else {
      runs.push(Run { stripe, first: at, last: at })
    }
  }

  runs.map(run => Join { stripe: run.stripe, stitch: stitches[(run.first + run.last) / 2] })
}
