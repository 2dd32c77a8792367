import random
import ../helpers/coats { expect_drawing_keeps_the_rules, middle_of, short_hash }
import ../helpers/designs { broad_doodle, doodle, sample_designs }
import ../helpers/outlines { is_filled }
import ../helpers/stripes { turning_dabs }
import ../rules/geometry { Disc }
import ../stripes/grow { coat_for }
import ./curves { distance_to_line, is_inside, resampled }
import ./hide { Hide }
import ./svg { path_of }
import ./vector { xy }

// A fork that's inside its host's turn can kink by any angle, either way, several steps running.
fn kinked_dabs(kink: Vector, edit rng: random.Rng) -> List<Dab> {
  (straight, kinks, radius) = (22, 1 + rng.below(4), 40 + rng.below(340))
  var heading = Vector.at_angle(rng.float() * 6.3), dabs = List<Dab>()
  var place = kink - heading * (4.0 * F64(straight))
  for at in -straight..kinks + straight {
    dabs.push(Dab { ink: Disc { center: place.point(), radius } })
    if 0 <= at < kinks { heading = heading.turned((rng.float() - 0.5) * 6.0) }
    place += heading * 4.0
  }

  dabs
}

// The white places on the lines that go straight across the stripe at each dab but its ends.
fn white_across(dabs: [Dab]) -> List<Vector> {
  (band, middle) = (band_around(dabs), middle_of(dabs))
  var white = List<Vector>()
  for at in 1..dabs.size - 1 {
    if dabs[at].ink.radius < 10 { continue }
    half = (middle[at + 1] - middle[at - 1]).unit().sideways() * (F64(dabs[at].ink.radius) / tenths)
    across = resampled([middle[at] - half * 0.97, middle[at] + half * 0.97], 2.0)

    // A place that's right on the band's outline has ink beside it.
    white.extend(
      across.filter(place => not is_inside(place, band) and distance_to_line(place, band) > 0.001)
    )
  }

  white
}

test "a stripe is black from edge to edge, however it turns, swells or thins" (seed: u32) {
  var rng = random.new(seed)
  expect white_across(turning_dabs(xy(500.0, 400.0), edit rng)) == []
}

test "the broadest and boldest doodle's stripes are black from edge to edge" (seed: u32) {
  set_time_limit(120s)
  expect coat_for(broad_doodle(seed)).stripes.flat_map(stripe => white_across(stripe.dabs)) == []
}

test "round any kink, a stripe is black out to its width, and white beyond" (seed: u32) {
  var rng = random.new(seed)
  kink = xy(500.0, 400.0)
  dabs = kinked_dabs(kink, edit rng)
  (band, middle, radius) = (band_around(dabs), middle_of(dabs), F64(dabs[0].ink.radius) / tenths)
  for _ in 0..300 {
    place = kink + Vector.at_angle(rng.float() * 6.3) * (rng.float() * (radius + 15.0))
    depth = radius - distance_to_line(place, middle)
    expect is_filled(place, band) == (depth > 0.0) or 0.0 < depth < 2.0
  }
}

// These were taken before tight turns were filled. They're of the suit, and of a trotting animal.
test "the designs that come with the page keep the very bands that they've had" {
  set_time_limit(120s)
  fingerprints = sample_designs.map(design => {
    coat = coat_for(design)
    paths = (bands_of(coat) + Hide.of(coat).bands).map(path_of)
    short_hash(paths.join(""))
  })

  expect fingerprints
    == ["67d15b41d613", "08b397967f86", "2f2cf3fc42a8", "c806b0ed98a2", "790494db32f2"]
}

test "what's drawn keeps the rules" (seed: u32) {
  set_time_limit(120s)
  expect_drawing_keeps_the_rules(doodle(seed))
}
