// Measuring a coat that has been traced, and checking it.
import codec
import sha256
import ../rules/coat { Coat }
import ../rules/stripe { Dab, Stripe }
import ../shapes/bands { band_around }
import ../shapes/curves { distance_to_line, is_inside, resampled }
import ../shapes/suit
import ../shapes/vector { Vector, xy }
import ../stripes/design { Design }
import ../stripes/grow { coat_for }
import ../stripes/guide { depth_at }
import ./outlines { corners_across, pokes_into }

pub fn middle_of(dabs: [Dab]) -> List<Vector> { dabs.map(dab => Vector.of(dab.ink.center)) }

pub fn middles_of(coat: Coat) -> List<List<Vector>> {
  coat.stripes.map(stripe => middle_of(stripe.dabs))
}

// The local spacing, in pixels.
pub fn spacing_at(coat: Coat, place: Vector) -> F64 {
  F64(coat.cloth.spacing.at(place.point())) / 10.0
}

// Where the stripes' middle lines cross a level line, from left to right.
pub fn crossings(coat: Coat, y: F64, left: F64, right: F64) -> List<F64> {
  var found = List<F64>()
  for middle in middles_of(coat) {
    for at in 1..middle.size {
      (a, b) = (middle[at - 1], middle[at])
      if (a.y < y) != (b.y < y) and left <= a.x <= right { found.push(a.x) }
    }
  }

  found.sorted()
}

// The places that are over one and a half spacings from any stripe. A stripe has to stop short of a
// plain mark, and is given up if it would end along a seam, so this doesn't look right beside
// those.
pub fn holes_in(design: Design) -> List<Vector> {
  coat = coat_for(design)
  middles = coat.stripes.flat_map(stripe => middle_of(stripe.dabs))
  plain_marks = design.marks_of(:plain)
  List.filled_by(50 * 40, at => xy(F64(at % 50 * 20), F64(at / 50 * 20))).filter(place => {
    spacing = spacing_at(coat, place)
    depth_at(place) > 1.0
      and middles.all(middle => middle.distance_to(place) > spacing * 1.5)
      and suit.distance_to_seam(place) > 7.0
      and plain_marks.all(plain => distance_to_line(place, plain.line()) > plain.reach() + spacing)
  })
}

// The ends that are counted as forks, but where the drawn stripe is cut off or misses its host.
pub fn loose_forks(coat: Coat) -> List<Vector> {
  var loose = List<Vector>()
  for stripe in coat.stripes {
    band = band_around(stripe.dabs)
    for end in [stripe.dabs[0], stripe.dabs[stripe.dabs.size - 1]] {
      host = band_around(coat.stripes[end.host else continue].dabs)
      blunt_end = resampled(corners_across(end, band) else panic("a band has its ends"), 0.1)
      is_whole = stripe.dabs.all(dab => dab.host is none or dab.ink.radius > 0)
      if not (is_whole and blunt_end.any(place => is_inside(place, host))) {
        loose.push(Vector.of(end.ink.center))
      }
    }
  }

  loose
}

// The proofs are about dabs. This looks at the shapes that are drawn, without the rules' helpers.
pub fn expect_drawing_keeps_the_rules(design: Design) {
  coat = coat_for(design)
  bands = coat.stripes.map(stripe => band_around(stripe.dabs))
  middles = middles_of(coat)
  for plain in design.marks_of(:plain) {
    line = plain.line()
    expect bands.all(band => band.all(corner => distance_to_line(corner, line) > plain.reach()))
  }

  for later, stripe in coat.stripes {
    spacing = F64(coat.cloth.spacing.at(stripe.start())) / 10.0
    for earlier in 0..later {
      expect distance_to_line(Vector.of(stripe.start()), middles[earlier]) > spacing
      is_a_fork = stripe.dabs.any(dab => dab.host == earlier)
      expect is_a_fork or not overlap(bands[later], bands[earlier])
    }
  }
}

fn overlap(a: [Vector], b: [Vector]) -> Bool { pokes_into(a, b) or pokes_into(b, a) }

pub fn short_hash(text: Str) -> Text { codec.hex(sha256.sha256(text)[..6]) }

// This one leaves out the stripes' widths, since a stripe may thin to make room for a new one.
pub fn fingerprint_of_middles(stripes: [Stripe]) -> Text {
  lines = stripes.map(stripe => {
    dabs = stripe.dabs.map(dab => "{dab.ink.center.x},{dab.ink.center.y},{dab.host else -1}")
    "{stripe.seed}: {dabs.join(" ")}"
  })

  short_hash(lines.join("\n"))
}
