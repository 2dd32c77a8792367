// A coat of stripes that keeps the rules. The tracer can propose any stripe that it likes, but the
// only way into a coat is `Coat.add`, which refuses one that would break a rule.
import ./cloth { Cloth }
import ./geometry { Disc, Point, Radius, distance_squared, is_within, longest_step, square }
import ./grid { Grid }
import ./stripe { Dab, Stripe, is_in_the_open, leaves_gap }

data Place { stripe: Int, dab: Int }

// Where each dab is, so that a new stripe only has to be compared with its neighbors.
data Index { places: Grid<Place>, widest: Radius = 0 }

pub type Coat {
  pub readonly cloth: Cloth,
  pub readonly stripes: List<Stripe>,  // They're in the order that they were started.
  index: Index,
}
  claim every stripe in @stripes { stripe.suits(@cloth) }
  claim every later in 0..@stripes.size {
    every earlier in 0..later {
      @stripes[later].can_follow(@stripes[earlier], earlier, @cloth)
    }
  }
  claim every number in 0..@stripes.size { @stripes[number].reaches_its_hosts(@stripes[..number]) }
  claim every number in 0..@stripes.size { @index.has_all(@stripes[number], number) }

pub fn Coat.new(take cloth: Cloth) -> Coat {
  Coat { cloth, stripes: [], index: Index { places: Grid<Place>.new() } }
}

// Adds the stripe if it keeps every rule, and otherwise returns false.
pub fn Coat.add(edit self, take stripe: Stripe) -> Bool {
  claim result == (old self).has_room_for(stripe)
  claim @stripes == if result { old @stripes + [stripe] } else { old @stripes }
  claim @cloth == old @cloth

  if not @accepts(stripe) { return false }
  @index.add(stripe, @stripes.size)
  @stripes.push(stripe)
  true
}

// Adds each proposal that keeps the rules, and returns the positions of those that did. A proposal
// names its hosts by position too, so they're renumbered, in case one before them is left out.
pub fn Coat.fill(edit self, proposals: [Stripe]) -> List<Int> {
  proved require @stripes.is_empty()
  claim @cloth == old @cloth
  claim result.size == @stripes.size
  claim every number, position in result {
    0 <= position < proposals.size
      and is_made_from(@stripes[number], proposals[position], result[..number])
  }

  var kept = List<Int>()
  for position, proposal in proposals {
    if @add(renumbered(proposal, kept)) { kept.push(position) }
  }

  kept
}

// The stripe has the proposal's ink, and its forks run into the hosts that were meant. If a host
// was left out, that's no longer a fork.
pub spec fn is_made_from(stripe: Stripe, proposal: Stripe, kept: [Int]) -> Bool {
  stripe.seed == proposal.seed
    and stripe.dabs.size == proposal.dabs.size
    and every at, meant in proposal.dabs {
      stripe.dabs[at].ink == meant.ink and match stripe.dabs[at].host {
        some(host) => 0 <= host < kept.size and meant.host == kept[host]
        none => every position in kept { meant.host != position }
      }
    }
}

fn renumbered(proposal: Stripe, kept: [Int]) -> Stripe {
  claim is_made_from(result, proposal, kept)

  dabs = proposal.dabs.map(dab => {
    if dab.host is some(position) { Dab { ..dab, host: kept.find(position) } } else { dab }
  })

  Stripe { dabs, seed: proposal.seed }
}

pub spec fn Coat.has_room_for(self, stripe: Stripe) -> Bool {
  stripe.suits(@cloth)
    and stripe.reaches_its_hosts(@stripes)
    and every number in 0..@stripes.size { stripe.can_follow(@stripes[number], number, @cloth) }
}

fn Coat.accepts(self, stripe: Stripe) -> Bool {
  claim result == @has_room_for(stripe)

  stripe.suits(@cloth)
    and stripe.reaches_its_hosts(@stripes)
    and @has_gap_at(stripe.start())
    and every at in 0..stripe.dabs.size { @has_room_for_dab(stripe, at) }
}

fn Coat.has_gap_at(self, start: Point) -> Bool {
  claim result == every earlier in @stripes { is_in_the_open(start, earlier, @cloth) }

  spacing = @cloth.spacing.at(start)
  prove every other: Point {
    is_within(start, other, spacing + longest_step) or leaves_gap(start, other, @cloth)
  } by {
    what_is_out_of_reach_is_far(start, other, spacing)
  }

  nearby = @index.places.near(start, spacing + longest_step)
  nearby.all(place => leaves_gap(start, @stripes[place.stripe].dabs[place.dab].ink.center, @cloth))
}

fn Coat.has_room_for_dab(self, stripe: Stripe, at: Int) -> Bool {
  proved require stripe.is_unbroken(), 0 <= at < stripe.dabs.size
  claim result
    == every number in 0..@stripes.size { stripe.keeps_off(at, @stripes[number], number) }

  ink = stripe.dabs[at].ink
  reach = ink.radius + @index.widest + 2 * longest_step
  prove every number in 0..@stripes.size {
    every other in 0..@stripes[number].dabs.size {
      is_within(ink.center, @stripes[number].dabs[other].ink.center, reach)
        or stripe.keeps_apart(at, @stripes[number], other, number)
    }
  } by {
    distant_dabs_keep_apart(stripe, at, @stripes[number], other, number, reach)
  }

  nearby = @index.places.near(ink.center, reach)
  nearby.all(place => stripe.keeps_apart(at, @stripes[place.stripe], place.dab, place.stripe))
}

spec fn Index.has(self, ink: Disc, place: Place) -> Bool {
  ink.radius <= @widest and @places.holds(ink.center, place)
}

spec fn Index.has_all(self, stripe: Stripe, number: Int) -> Bool {
  every dab in 0..stripe.dabs.size { @has(stripe.dabs[dab].ink, Place { stripe: number, dab }) }
}

fn Index.add(edit self, stripe: Stripe, number: Int) {
  claim @has_all(stripe, number)
  claim every ink: Disc, place: Place {
    if (old self).has(ink, place) { @has(ink, place) }
  }

  for at, dab in stripe.dabs {
    @places.add(dab.ink.center, Place { stripe: number, dab: at })
    @widest = max(@widest, dab.ink.radius)
  }
}

// This is why it's enough to look at the dabs that are nearby.
proof fn distant_dabs_keep_apart(
  stripe: Stripe,
  at: Int,
  earlier: Stripe,
  other: Int,
  number: Int,
  reach: Int,
) {
  require stripe.is_unbroken(), 0 <= at < stripe.dabs.size
  require earlier.is_unbroken(), 0 <= other < earlier.dabs.size

  spec a = stripe.dabs[at].ink
  spec b = earlier.dabs[other].ink

  require reach >= a.radius + b.radius + 2 * longest_step

  claim is_within(a.center, b.center, reach) or stripe.keeps_apart(at, earlier, other, number)

  what_is_out_of_reach_is_far(a.center, b.center, a.radius + b.radius)
  prove is_within(stripe.step(at).from, stripe.step(at).to, longest_step)
  prove is_within(earlier.step(other).from, earlier.step(other).to, longest_step)
}

proof fn what_is_out_of_reach_is_far(a: Point, b: Point, length: Size) {
  claim is_within(a, b, length + longest_step)
    or distance_squared(a, b) > square(length) + square(longest_step)
}
