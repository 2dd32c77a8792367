import random
import ../helpers/coats { spacing_at }
import ../helpers/designs { doodle, doodle_from, mark, sample_designs }
import ../shapes/curves { distance_to_line }
import ../shapes/vector { Vector, xy }

test "a suit with no direction has no stripes" {
  expect coat_for(Design {}).stripes.is_empty()
  expect coat_for(Design { marks: [mark(:broad, "400,400")] }).stripes.is_empty()
}

// Other files' tests use this too. It's here since `proposals` is private.
pub fn has_every_proposal(design: Design) -> Bool {
  coat_for(design).stripes == proposals(design, Guide.of(design))
}

test "the coat accepts every stripe that's proposed for a doodle" (seed: u32) {
  set_time_limit(120s)
  expect has_every_proposal(doodle(seed))
}

test "the coat accepts every stripe that's proposed for any design at all" (design: Design) {
  set_time_limit(120s)
  expect has_every_proposal(design)
}

test "the coat accepts every stripe of the designs that come with the page" {
  expect has_every_proposal(sample_designs[each(0..sample_designs.size)])
}

// The spacing that the keeper asked for, in pixels. It's none where a mark is fading out. The
// spacing is kept for small squares, so that has 15 pixels to spare on each side.
fn asked_for(design: Design, place: Vector) -> F64? {
  chosen = F64(design.style.spacing)
  for painted in reverse design.marks {
    distance = distance_to_line(place, painted.line())
    if painted.brush is :direction | :plain or distance > F64(painted.radius) + 70.0 { continue }
    if distance > F64(painted.radius) * 0.8 - 15.0 { return none }
    return chosen * if painted.brush == :broad { 1.6 } else { 0.58 }
  }

  chosen
}

test "a coat's spacing is what was last painted there, or else the style's" (seed: u32) {
  set_time_limit(120s)
  var rng = random.new(seed)
  design = doodle_from(edit rng, seed)
  coat = coat_for(design)
  for _ in 0..1000 {
    place = xy(rng.float() * 1000.0, rng.float() * 800.0)
    wanted = asked_for(design, place) else continue
    expect spacing_at(coat, place).is_near(wanted, 0.05)
  }
}
