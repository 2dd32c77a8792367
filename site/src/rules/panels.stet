// Cutting a coat into panels, and matching the stripes across the seams between them.
import ./coat { Coat }
import ./geometry {
  Across, Down, Point, Segment, Shares, along, segments_meet_at_a_common_point,
  clear_discs_share_nothing, cloth_height, cloth_width, is_within, longest_step, span_of,
}
import ./promises { stripes_never_cross }
import ./stripe { Stripe, is_away_from }

// A part of the suit. Its edge has all the stitches of the seams that it's sewn along.
pub data Panel { edge: List<Point> }

pub fn Panel.has_all(self, stitches: [Point]) -> Bool { stitches.all(stitch => @edge.has(stitch)) }

data Box {
  left: Across = cloth_width,
  right: Across = 0,
  top: Down = cloth_height,
  bottom: Down = 0,
}

fn Box.has(self, point: Point, margin: Size = 0) -> Bool {
  @left - margin <= point.x <= @right + margin and @top - margin <= point.y <= @bottom + margin
}

// The ink between two dabs can cut across a corner of the box, when neither of them reaches it.
fn Box.is_within_a_step_of(self, stripe: Stripe) -> Bool {
  claim every point: Point {
    if @has(point) and stripe.covers(point) { result }
  }

  claim every span: Segment {
    if stripe.is_unbroken() and @has(span.from) and @has(span.to) and stripe.crosses(span) {
      result
    }
  }

  prove every dab in stripe.dabs {
    every point: Point {
      if dab.ink.covers(point) { is_within(dab.ink.center, point, dab.ink.radius) }
    }
  }

  prove every at in 0..stripe.dabs.size {
    if stripe.is_unbroken() {
      is_within(stripe.step(at).from, stripe.step(at).to, longest_step)
    }
  }

  stripe.dabs.any(dab => @has(dab.ink.center, margin: dab.ink.radius + longest_step))
}

fn Box.around(points: [Point]) -> Box {
  claim every point in points { result.has(point) }
  claim result.left == cloth_width or any point in points { point.x == result.left }
  claim result.right == 0 or any point in points { point.x == result.right }
  claim result.top == cloth_height or any point in points { point.y == result.top }
  claim result.bottom == 0 or any point in points { point.y == result.bottom }

  var box = Box {}
  for point in points {
    box = Box {
      left: min(box.left, point.x),
      right: max(box.right, point.x),
      top: min(box.top, point.y),
      bottom: max(box.bottom, point.y),
    }
  }

  box
}

// The numbers of all the stripes that might have ink on this line, in order.
pub fn stripes_near(line: [Point], coat: Coat) -> List<Int> {
  claim every number in result { 0 <= number < coat.stripes.size }
  claim every later in 0..result.size {
    every earlier in 0..later { result[earlier] < result[later] }
  }

  claim every number in 0..coat.stripes.size {
    every at in 0..line.size {
      if coat.stripes[number].crosses(span_of(line, at)) { result.has(number) }
    }
  }

  claim every number in 0..coat.stripes.size {
    every point in line {
      if coat.stripes[number].covers(point) { result.has(number) }
    }
  }

  claim every number in 0..coat.stripes.size {
    result.has(number) == Box.around(line).is_within_a_step_of(coat.stripes[number])
  }

  box = Box.around(line)
  var near = List<Int>()
  for number, stripe in coat.stripes {
    if box.is_within_a_step_of(stripe) { near.push(number) }
  }

  near
}

// The numbers of the stripes to print on the cloth between two opposite corners, each of them once.
pub fn stripes_between(low: Point, high: Point, coat: Coat) -> List<Int> {
  claim every number in result { 0 <= number < coat.stripes.size }
  claim every later in 0..result.size {
    every earlier in 0..later { result[earlier] < result[later] }
  }

  claim every number in 0..coat.stripes.size {
    every point: Point {
      is_between = low.x <= point.x <= high.x and low.y <= point.y <= high.y
      if is_between and coat.stripes[number].covers(point) { result.has(number) }
    }
  }

  stripes_near([low, high], coat)
}

spec fn Panel.is_crossed_by(self, stripe: Stripe) -> Bool {
  any at in 0..@edge.size { stripe.crosses(span_of(@edge, at)) }
}

// The numbers of the stripes to print on this panel, which is then trimmed to its edge.
pub fn Panel.stripes_of(self, coat: Coat) -> List<Int> {
  claim every number in result { 0 <= number < coat.stripes.size }
  claim every number in 0..coat.stripes.size {
    every point in @edge {
      if coat.stripes[number].covers(point) { result.has(number) }
    }
  }

  claim every number in 0..coat.stripes.size {
    if @is_crossed_by(coat.stripes[number]) { result.has(number) }
  }

  stripes_near(@edge, coat)
}

// A stripe that's near a seam is near any edge that has all of the seam's stitches.
pub proof fn near_a_seam_is_near_its_panel(coat: Coat, panel: Panel, stitches: [Point]) {
  claim if panel.has_all(stitches) {
    every number in stripes_near(stitches, coat) { panel.stripes_of(coat).has(number) }
  }
}

// Take any stitch that joins two panels, and any stripe that reaches it. Then among the stripes on
// the far panel, exactly one reaches that stitch.
pub proof fn each_stripe_has_one_partner(coat: Coat, far: Panel, stitch: Point, number: Int) {
  require coat.cloth.stitches.has(stitch), far.edge.has(stitch)
  require 0 <= number < coat.stripes.size, coat.stripes[number].covers(stitch)
  claim if far.stripes_of(coat) returns printed {
    printed.has(number)
      and every other in printed { coat.stripes[other].covers(stitch) == (other == number) }
  }

  prove every other in 0..coat.stripes.size {
    other == number or not coat.stripes[other].covers(stitch)
  } by {
    if other != number {
      no_stitch_is_shared(coat, stitch, max(number, other), min(number, other))
    }
  }
}

proof fn no_stitch_is_shared(coat: Coat, stitch: Point, later: Int, earlier: Int) {
  require coat.cloth.stitches.has(stitch), 0 <= earlier < later < coat.stripes.size

  spec a = coat.stripes[later]
  spec b = coat.stripes[earlier]
  claim not (a.covers(stitch) and b.covers(stitch))

  prove every at in 0..a.dabs.size {
    every other in 0..b.dabs.size {
      not (a.dabs[at].ink.covers(stitch) and b.dabs[other].ink.covers(stitch))
    }
  } by {
    prove a.dabs[at].host is none or is_away_from(a.dabs[at].ink, stitch)
    clear_discs_share_nothing(a.dabs[at].ink, b.dabs[other].ink, stitch)
  }
}

// A thin stripe may cover no stitch at all. So take any span of the far panel's edge, and any point
// on it that a stripe's middle goes through. Then among the stripes on the far panel, exactly one
// has its middle there.
pub proof fn each_crossing_has_one_partner(
  coat: Coat,
  far: Panel,
  span: Int,
  number: Int,
  at: Int,
  shares: Shares,
) {
  require 0 <= span < far.edge.size
  require 0 <= number < coat.stripes.size, 0 <= at < coat.stripes[number].dabs.size

  spec stripe = coat.stripes[number]
  spec place = along(span_of(far.edge, span), shares.second, shares.whole)

  require stripe.has_ink_on(at), along(stripe.step(at), shares.first, shares.whole) == place

  claim if far.stripes_of(coat) returns printed {
    printed.has(number) and every other in printed {
      every step in 0..coat.stripes[other].dabs.size {
        every part in 0..=shares.whole {
          if along(coat.stripes[other].step(step), part, shares.whole) == place { other == number }
        }
      }
    }
  }

  segments_meet_at_a_common_point(stripe.step(at), span_of(far.edge, span), shares)
  prove every other in 0..coat.stripes.size {
    every step in 0..coat.stripes[other].dabs.size {
      every part in 0..=shares.whole {
        if along(coat.stripes[other].step(step), part, shares.whole) == place { other == number }
      }
    }
  } by {
    if other < number {
      stripes_never_cross(coat, number, at, other, step, Shares { ..shares, second: part })
    } else if other > number {
      stripes_never_cross(coat, other, step, number, at, Shares {
        first: part,
        second: shares.first,
        whole: shares.whole,
      })
    }
  }
}
