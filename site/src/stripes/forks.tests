import random
import ../helpers/coats { loose_forks }
import ../helpers/designs { doodle, doodle_from, mark }
import ../shapes/bands { band_around }
import ../shapes/curves { is_inside }
import ./design { Design, Style }
import ./grow { coat_for, has_every_proposal }
import ./samples

fn fork_count(forking: design.Percent) -> Int {
  design = Design { ..samples.starter, style: Style { forking } }
  coat_for(design).stripes.sum(stripe => stripe.fork_count())
}

test "crowded stripes fork as often as the style asks" {
  expect fork_count(0) == 0
  expect 0 < fork_count(40) < fork_count(100)
}

test "a fork ends inside its host's ink" (seed: u32) {
  coat = coat_for(Design { ..samples.starter, style: Style { seed } })
  for stripe in coat.stripes {
    for end in [stripe.dabs[0], stripe.dabs[stripe.dabs.size - 1]] {
      host = coat.stripes[end.host else continue]
      expect is_inside(Vector.of(end.ink.center), band_around(host.dabs))
    }
  }
}

test "Barcode's forks still join when its stripes are fine and thin" {
  var design = samples.grevys
  design.marks.push(mark(:fine, "150,420 700,440", radius: 40))
  design.style.boldness = 25
  coat = coat_for(design)
  expect coat.stripes.any(stripe => stripe.fork_count() > 0) and loose_forks(coat) == []
}

test "every fork of a doodle is drawn joined to its host, bold or thin" (seed: u32) {
  set_time_limit(120s)
  var rng = random.new(seed)
  var design = doodle_from(edit rng, seed)
  expect loose_forks(coat_for(design)) == []

  design.marks.push(mark(:fine, "160,330 720,330 720,480 160,480", radius: 56))
  design.style = Style { ..design.style, spacing: 18 + rng.below(10), boldness: 25 + rng.below(15) }
  expect loose_forks(coat_for(design)) == []
}

// This one once had a fine fork that was pulled back from a seam, and left touching its host.
test "a fork near a seam stays a fork" {
  var rng = random.new(8)
  for seed in 0..92 { _ = doodle_from(edit rng, u32(seed)) }
  expect has_every_proposal(doodle_from(edit rng, 92))
}

// In each of these a fork was wider than its host, a little way along where the host narrows.
test "a fork is tucked into a host that narrows" {
  expect has_every_proposal(doodle(each(426, 4692)))
}

test "a stripe isn't lost for forking inside a tight turn" {
  marks = [
    mark(:direction, "5,623 896,152 812,215 367,631 387,151 857,502 737,722"),
    mark(:direction, "259,243 761,272 566,545"),
  ]

  style = Style { spacing: 48, boldness: 25, forking: 100, waviness: 57, seed: 2105 }
  expect has_every_proposal(Design { marks, style })
}
