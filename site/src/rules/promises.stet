// What must never happen to any coat, said without the checks that `Coat.add` uses. The promises
// about partners are in panels.stet.
import ./coat { Coat }
import ./geometry {
  Point, Shares, along, clear_discs_share_nothing, distance_squared, longest_step,
  segments_meet_at_a_common_point, square,
}

// No point is both under a dab of ink and in a plain area.
pub proof fn plain_areas_stay_plain(coat: Coat, point: Point) {
  claim every stripe in coat.stripes {
    every area in coat.cloth.plain_areas { not (stripe.covers(point) and area.covers(point)) }
  }

  prove every stripe in coat.stripes {
    every dab in stripe.dabs {
      every area in coat.cloth.plain_areas { not (dab.ink.covers(point) and area.covers(point)) }
    }
  } by {
    clear_discs_share_nothing(dab.ink, area, point)
  }
}

// If dabs of two stripes cover the same point, then the later one is forking from the earlier
// there.
pub proof fn only_forks_touch(
  coat: Coat,
  later: Int,
  at: Int,
  earlier: Int,
  other: Int,
  point: Point,
) {
  require 0 <= earlier < later < coat.stripes.size
  require 0 <= at < coat.stripes[later].dabs.size, 0 <= other < coat.stripes[earlier].dabs.size

  spec a = coat.stripes[later].dabs[at]
  spec b = coat.stripes[earlier].dabs[other]
  claim if a.ink.covers(point) and b.ink.covers(point) { a.host == earlier }

  clear_discs_share_nothing(a.ink, b.ink, point)
}

// Where two stripes touch, the later one is on its last stretch. That's at most four local spacings
// long, and stops within 2 pixels of the earlier one's middle.
pub proof fn what_touches_runs_in_and_stops(
  coat: Coat,
  later: Int,
  at: Int,
  earlier: Int,
  other: Int,
  point: Point,
) {
  require 0 <= earlier < later < coat.stripes.size
  require 0 <= at < coat.stripes[later].dabs.size, 0 <= other < coat.stripes[earlier].dabs.size

  spec dabs = coat.stripes[later].dabs
  spec host = coat.stripes[earlier].dabs
  spec end = if at < coat.stripes[later].seed { 0 } else { dabs.size - 1 }

  require dabs[at].ink.covers(point), host[other].ink.covers(point)

  claim any dab in host {
    distance_squared(dabs[end].ink.center, dab.ink.center) <= square(20)
  }

  claim any root in 0..dabs.size {
    dabs[root].host is none
      and (end <= at < root or root < at <= end)
      and max(root - end, end - root) * longest_step
        <= 4 * coat.cloth.spacing.at(dabs[root].ink.center)
  }

  only_forks_touch(coat, later, at, earlier, other, point)
}

// Even at a fork, each dab of the earlier stripe sticks out beyond each dab of the later one.
pub proof fn no_fork_comes_out_the_far_side(
  coat: Coat,
  later: Int,
  at: Int,
  earlier: Int,
  other: Int,
) {
  require 0 <= earlier < later < coat.stripes.size
  require 0 <= at < coat.stripes[later].dabs.size, 0 <= other < coat.stripes[earlier].dabs.size

  spec a = coat.stripes[later].dabs[at].ink
  spec b = coat.stripes[earlier].dabs[other].ink
  claim a.radius < b.radius or distance_squared(a.center, b.center) > square(a.radius - b.radius)
}

// Go any share of the way along a step of one stripe's middle line, and any share of the way along
// a step of another's. You're never at the same place, even at a fork.
pub proof fn stripes_never_cross(
  coat: Coat,
  later: Int,
  at: Int,
  earlier: Int,
  other: Int,
  shares: Shares,
) {
  require 0 <= earlier < later < coat.stripes.size
  require 0 <= at < coat.stripes[later].dabs.size, 0 <= other < coat.stripes[earlier].dabs.size

  spec a = coat.stripes[later].step(at)
  spec b = coat.stripes[earlier].step(other)
  claim along(a, shares.first, shares.whole) != along(b, shares.second, shares.whole)

  segments_meet_at_a_common_point(a, b, shares)
}

// Nor are you on two steps of the same stripe, unless one of them leads straight into the other.
pub proof fn no_stripe_crosses_itself(
  coat: Coat,
  number: Int,
  later: Int,
  earlier: Int,
  shares: Shares,
) {
  require 0 <= number < coat.stripes.size

  spec stripe = coat.stripes[number]

  require 0 <= earlier < later - 1, later < stripe.dabs.size - 1

  claim along(stripe.step(later), shares.first, shares.whole)
    != along(stripe.step(earlier), shares.second, shares.whole)

  segments_meet_at_a_common_point(stripe.step(later), stripe.step(earlier), shares)
}

// Every stripe started farther than the local spacing from each dab of every earlier one.
pub proof fn stripes_start_in_gaps(coat: Coat, later: Int, earlier: Int) {
  require 0 <= earlier < later < coat.stripes.size

  spec start = coat.stripes[later].start()
  claim every dab in coat.stripes[earlier].dabs {
    distance_squared(start, dab.ink.center) > square(coat.cloth.spacing.at(start))
  }
}

// However thin a stripe is, it doesn't end or fork within 5 pixels of a stitch.
pub proof fn stripes_run_through_seams(coat: Coat, number: Int, at: Int) {
  require 0 <= number < coat.stripes.size, 0 <= at < coat.stripes[number].dabs.size

  spec dabs = coat.stripes[number].dabs
  claim if at == 0 or at == dabs.size - 1 or dabs[at].host is not none {
    every stitch in coat.cloth.stitches {
      distance_squared(dabs[at].ink.center, stitch) > square(50) and not dabs[at].ink.covers(stitch)
    }
  }
}
