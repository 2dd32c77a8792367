import random
import ../helpers/coats { crossings, holes_in, middles_of }
import ../helpers/designs { doodle, mark, upright }
import ../rules/coat { Coat }
import ../rules/stripe { Stripe }
import ../shapes/curves { distance_to_line }
import ../shapes/vector { xy }
import ./design { Design, Mark, Spot, Style }
import ./grow { coat_for }
import ./guide { depth_at }
import ./inking { ink }
import ./lines { sharpest_turn }
import ./samples
import ./sketch { step }

test "one upright line gives upright stripes, just over the spacing apart" (
  spacing: design.BaseSpacing,
) {
  coat = coat_for(upright(spacing: spacing))
  across = crossings(coat, 470.0, 200.0, 650.0)
  expect across.has(400.0) and across.size >= 9
  for at in 1..across.size {
    expect (across[at] - across[at - 1]).is_near(F64(spacing) + 0.8, 0.11)
  }
}

test "where lines fan out, new stripes start" {
  marks = [mark(:direction, "380,540 250,300"), mark(:direction, "480,540 610,300")]
  coat = coat_for(Design { marks })
  expect crossings(coat, 320.0, 260.0, 600.0).size >= crossings(coat, 520.0, 370.0, 490.0).size + 4
}

test "no part of the starter's cloth is far from a stripe" {
  coat = coat_for(samples.starter)
  guide = Guide.of(samples.starter)
  lines = middles_of(coat)
  for x in 100..960 by 15 {
    for y in 80..720 by 15 {
      place = xy(F64(x), F64(y))
      if depth_at(place) < 5.0 { continue }
      expect lines.any(line => distance_to_line(place, line) < guide.spacing(place) * 1.2)
    }
  }
}

test "a doodle's stripes leave no holes" (seed: u32) {
  set_time_limit(120s)
  expect holes_in(doodle(seed)) == []
}

// Rings that closed on themselves used to be given up.
test "a circle is filled with rings" {
  set_time_limit(120s)
  center = xy(each(300.0, 530.0, 640.0), 340.0)
  spots =
    List.filled_by(37, at => Spot.near(center + Vector.at_angle(F64(at * 10).to_radians()) * 70.0))
  style = Style { spacing: each(18, 24, 30, 48), waviness: 0 }
  expect holes_in(Design { marks: [Mark { brush: :direction, radius: 30, spots }], style }) == []
}

test "the eye of a doodled whorl isn't left bare" { expect holes_in(doodle(4506)) == [] }

fn crosses_itself(stripe: Stripe) -> Bool {
  any later in 2..stripe.dabs.size - 1 {
    any earlier in 0..later - 1 { stripe.step(later).meets(stripe.step(earlier)) }
  }
}

test "no stripe crosses itself" (seed: u32) {
  set_time_limit(120s)
  expect not coat_for(doodle(seed)).stripes.any(crosses_itself)
}

// A stripe in this one went round in a loop, and then forked across its own other end.
test "a fork doesn't cut across its own stripe" {
  expect not coat_for(doodle(103)).stripes.any(crosses_itself)
}

// It comes down the neck, leaning to the left, and then turns as tightly as a line may.
fn turning_line(edit rng: random.Rng) -> Line {
  var points: List<Vector> = [xy(720.0, 170.0)]
  var heading = xy(0.0, 1.0).turned(0.1 + rng.float() * 0.3)
  turn = sharpest_turn.acos() * (0.7 + 0.3 * rng.float())
  (first, turns) = (25 + rng.below(15), 3 + rng.below(4))
  for at in 0..70 {
    if first <= at < first + turns { heading = heading.turned(turn) }
    points.push((points[at] + heading * step).snapped())
  }

  Line { points, seed: 0, head: :edge, tail: :edge }
}

// A whole design seldom has a fork at a tight turn, so this aims an upright line at one each time.
test "the coat accepts a line that forks inside any turn" (seed: u32) {
  set_time_limit(120s)
  var rng = random.new(seed)
  style = Style { spacing: 40 + rng.below(9), forking: 100, waviness: 0 }
  guide = Guide.of(Design { marks: [mark(:direction, "400,300 400,500")], style })
  var forks = 0
  while forks < 10 {
    var sketch = Sketch()
    sketch.add(turning_line(edit rng))
    place = xy(715.0 - F64(style.spacing) - rng.float() * 20.0, 180.0)
    if long_line_at(sketch, guide, place) is some(line) { sketch.add(line) }

    var coat = Coat(guide.cloth)
    stripes = ink(sketch, guide)
    if not coat.add(stripes[0]) or stripes.size == 1 { continue }
    expect coat.add(stripes[1])
    forks += stripes[1].fork_count()
  }
}
