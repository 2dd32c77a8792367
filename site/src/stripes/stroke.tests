import random
import ../shapes/curves { points, resampled }

// The mark that's left by pressing at the first place, and moving through the rest.
fn dragged(brush: Brush, path: [Vector]) -> Mark {
  var stroke = Stroke(brush, 30, path[0])
  for place in path[1..] { stroke.move_to(place) }
  stroke.mark
}

test "dragging straight on past any edge leaves a line as it was at the edge" (seed: u32) {
  var rng = random.new(seed)
  start = xy(F64(50 + rng.below(901)), F64(50 + rng.below(701)))
  (across, down) = (F64(rng.below(1001)), F64(rng.below(801)))
  edge = [xy(across, 0.0), xy(across, height), xy(0.0, down), xy(width, down)][rng.below(4)]
  far = edge + (edge - start).unit() * (1.0 + rng.float() * 900.0)
  pace = [0.5, 2.0, 9.0, 60.0, 5000.0][rng.below(5)]
  (there, onward) = (resampled([start, edge], pace), resampled([edge, far], pace)[1..])
  expect dragged(:direction, there + onward) == dragged(:direction, there)

  // The pointer needn't be heard from at the edge itself.
  expect dragged(:direction, there[..there.size - 1] + onward) == dragged(:direction, there)
}

test "a line that comes back onto the mat goes round by its edge, and not across the suit" {
  path = points("500,700 500,850 500,900 1100,900 1100,400 900,400")
  expect dragged(:direction, path).line() == points("500,700 500,800 1000,800 1000,400 900,400")
}

test "a painted mark follows the edge while the pointer is off the mat" {
  path = points("900,200 1100,200 1200,200 1200,300")
  expect dragged(each(Brush.broad, :fine, :plain), path).line()
    == points("900,200 1000,200 1000,300")
}
