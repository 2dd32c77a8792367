import random
import ../helpers/designs { mark }
import ../rules/coat { Coat }
import ../shapes/vector { xy }
import ./design { Design, Style }
import ./inking { ink }
import ./lines { sharpest_turn }
import ./sketch { step }

// It comes down the neck, leaning to the left, and then turns as tightly as a line may.
fn turning_line(edit rng: random.Rng) -> Line {
  var points: List<Vector> = [xy(720.0, 170.0)]
  var heading = xy(0.0, 1.0).turned(0.1 + rng.float() * 0.3)
  turn = sharpest_turn.acos() * (0.7 + 0.3 * rng.float())
  (first, turns) = (25 + rng.below(15), 3 + rng.below(4))
  for at in 0..70 {
    if first <= at < first + turns { heading = heading.turned(turn) }
    points.push((points[at] + heading * step).snapped())
  }

  Line { points, seed: 0, head: :edge, tail: :edge }
}

// A whole design seldom has a fork at a tight turn, so this aims an upright line at one each time.
test "the coat accepts a line that forks inside any turn" (seed: u32) {
  set_time_limit(120s)
  var rng = random.new(seed)
  style = Style { spacing: 40 + rng.below(9), forking: 100, waviness: 0 }
  guide = Guide.of(Design { marks: [mark(:direction, "400,300 400,500")], style })
  var forks = 0
  while forks < 10 {
    var sketch = Sketch()
    sketch.add(turning_line(edit rng))
    place = xy(715.0 - F64(style.spacing) - rng.float() * 20.0, 180.0)
    if long_line_at(sketch, guide, place) is some(line) { sketch.add(line) }

    var coat = Coat(guide.cloth)
    stripes = ink(sketch, guide)
    if not coat.add(stripes[0]) or stripes.size == 1 { continue }
    expect coat.add(stripes[1])
    forks += stripes[1].fork_count()
  }
}
