// One stripe, and the rules that it has to keep with the cloth and with other stripes.
import ./cloth { Cloth }
import ./geometry {
  Disc, Point, Segment, are_clear, distance_squared, is_within, longest_step, square,
  waist_allowance,
}

// No stripe stops this close to a seam, where it would seem to arrive and find no partner.
pub const seam_allowance = 50

// A fork runs for no more than this many local spacings.
const longest_fork = 4

// It stops at least this close to the middle of one of its host's dabs.
const fork_reach = 20

pub data Dab {
  ink: Disc,
  host: Int? = none,  // At a fork, the number of the earlier stripe that this dab runs into.
}

// A row of round dabs, with ink in between. It starts at its seed, and grows both ways from there.
pub data Stripe { dabs: List<Dab>, seed: Size }

pub fn Stripe.start(self) -> Point { @dabs[@seed].ink.center }

// The piece of the stripe's middle line that runs from one dab to the next.
pub fn Stripe.step(self, at: Int) -> Segment {
  Segment { from: @dabs[at].ink.center, to: @dabs[min(at + 1, @dabs.size - 1)].ink.center }
}

pub fn Stripe.covers(self, point: Point) -> Bool { @dabs.any(dab => dab.ink.covers(point)) }

pub fn Stripe.crosses(self, span: Segment) -> Bool {
  any at in 0..@dabs.size { @step_crosses(at, span) }
}

// Whether this step of the middle line meets the span, and has any ink to show for it.
pub fn Stripe.step_crosses(self, at: Int, span: Segment) -> Bool {
  @step(at).meets(span) and @has_ink_on(at)
}

pub fn Stripe.has_ink_on(self, step: Int) -> Bool {
  @dabs[step].ink.radius > 0 or @dabs[min(step + 1, @dabs.size - 1)].ink.radius > 0
}

pub fn Stripe.fork_count(self) -> Int {
  [@dabs.first(), @dabs.last()].count(end => end?.host is not none)
}

// The rules for a stripe by itself.
pub fn Stripe.suits(self, cloth: Cloth) -> Bool {
  @is_unbroken()
    and @never_meets_itself()
    and @forks_only_at_its_ends(cloth)
    and @avoids(cloth.plain_areas)
    and @runs_through_seams(cloth.stitches)
}

pub fn Stripe.is_unbroken(self) -> Bool {
  @seed < @dabs.size and every at in 0..@dabs.size {
    distance_squared(@step(at).from, @step(at).to) <= square(longest_step)
  }
}

// Each step meets the next, but no other.
fn Stripe.never_meets_itself(self) -> Bool {
  proved require @is_unbroken()
  claim result == every later in 2..@dabs.size - 1 {
    every earlier in 0..later - 1 { not @step(later).meets(@step(earlier)) }
  }

  every later in 2..@dabs.size - 1 { @step_is_clear_behind(later) }
}

// From a dab that's far away it takes many steps to get back, so those needn't be looked at.
fn Stripe.step_is_clear_behind(self, later: Int) -> Bool {
  proved require @is_unbroken(), 0 <= later < @dabs.size
  claim result == every earlier in 0..later - 1 { not @step(later).meets(@step(earlier)) }

  step = @step(later)
  var at = 0
  while at < later - 1 {
    invariant every earlier in 0..min(at, later - 1) { not step.meets(@step(earlier)) }

    if step.meets(@step(at)) { return false }
    from = @dabs[at].ink.center
    distance = max((from.x - step.from.x).abs(), (from.y - step.from.y).abs())
    skipped = max(distance / longest_step - 3, 0)
    prove every earlier in at + 1..min(at + 1 + skipped, later - 1) {
      not step.meets(@step(earlier))
    } by {
      steps_are_short(self, at, earlier)
      steps_are_short(self, at, earlier + 1)
      steps_are_short(self, later, min(later + 1, @dabs.size - 1))
    }

    at += 1 + skipped
  }

  true
}

proof fn steps_are_short(stripe: Stripe, from: Int, to: Int) {
  require stripe.is_unbroken(), 0 <= from <= to < stripe.dabs.size
  claim is_within(
    stripe.dabs[from].ink.center,
    stripe.dabs[to].ink.center,
    (to - from) * longest_step,
  )

  if from < to {
    steps_are_short(stripe, from, to - 1)
    prove is_within(stripe.step(to - 1).from, stripe.step(to - 1).to, longest_step)
  }
}

// A stripe is a trunk, which has its seed, and at each end perhaps a short fork into one host.
fn Stripe.forks_only_at_its_ends(self, cloth: Cloth) -> Bool {
  first = @dabs.find_where(dab => dab.host is none) else return false
  last = @dabs.find_last_where(dab => dab.host is none) else return false
  end = @dabs.size - 1
  first <= @seed <= last
    and is_short_fork(first, @dabs[first].ink.center, cloth)
    and is_short_fork(end - last, @dabs[last].ink.center, cloth)
    and every at, dab in @dabs {
      dab.host
        == if at < first { @dabs[0].host } else if at > last { @dabs[end].host } else { none }
    }
}

// `root` is where the fork leaves its trunk.
pub fn is_short_fork(steps: Size, root: Point, cloth: Cloth) -> Bool {
  steps * longest_step <= longest_fork * cloth.spacing.at(root)
}

fn Stripe.avoids(self, plain_areas: [Disc]) -> Bool {
  @dabs.all(dab => plain_areas.all(area => are_clear(dab.ink, area)))
}

// A stripe doesn't end at a seam, which would leave it no partner, or fork at one, which would give
// it two.
fn Stripe.runs_through_seams(self, stitches: [Point]) -> Bool {
  every at, dab in @dabs {
    may_touch_a_seam = 0 < at < @dabs.size - 1 and dab.host is none
    may_touch_a_seam or stitches.all(stitch => is_away_from(dab.ink, stitch))
  }
}

pub fn is_away_from(ink: Disc, stitch: Point) -> Bool {
  distance_squared(ink.center, stitch) > square(max(ink.radius, seam_allowance))
}

// Each fork names one of the earlier stripes, and gets all the way to it.
pub fn Stripe.reaches_its_hosts(self, earlier: [Stripe]) -> Bool {
  @dabs[0].is_at_its_host(earlier) and @dabs[@dabs.size - 1].is_at_its_host(earlier)
}

fn Dab.is_at_its_host(self, earlier: [Stripe]) -> Bool {
  number = @host else return true
  0 <= number < earlier.size
    and earlier[number].dabs.any(
      other => distance_squared(@ink.center, other.ink.center) <= square(fork_reach)
    )
}

// The rules between a stripe and an earlier one, which has the given number.
pub spec fn Stripe.can_follow(self, earlier: Stripe, number: Int, cloth: Cloth) -> Bool {
  is_in_the_open(@start(), earlier, cloth)
    and every at in 0..@dabs.size { @keeps_off(at, earlier, number) }
}

pub spec fn is_in_the_open(start: Point, earlier: Stripe, cloth: Cloth) -> Bool {
  opaque

  every dab in earlier.dabs { leaves_gap(start, dab.ink.center, cloth) }
}

// The allowance is for the earlier stripe's line, which may pass a little closer between two dabs.
pub fn leaves_gap(start: Point, other: Point, cloth: Cloth) -> Bool {
  distance_squared(start, other) > square(cloth.spacing.at(start)) + waist_allowance
}

pub spec fn Stripe.keeps_off(self, at: Int, earlier: Stripe, number: Int) -> Bool {
  opaque

  every other in 0..earlier.dabs.size { @keeps_apart(at, earlier, other, number) }
}

// Middle lines never meet. Nor does ink, except where this stripe forks from the earlier one, and
// there it mustn't be so wide that it comes out on the far side.
pub fn Stripe.keeps_apart(self, at: Int, earlier: Stripe, other: Int, number: Int) -> Bool {
  (own, theirs) = (@dabs[at].ink, earlier.dabs[other].ink)
  not @step(at).meets(earlier.step(other))
    and (are_clear(own, theirs) or (@dabs[at].host == number and not own.swallows(theirs)))
}
