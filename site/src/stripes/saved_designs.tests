// No stripe of a saved design may move. strips.tests and shapes/bands.tests pin some more.
import ../helpers/coats { fingerprint_of_middles, short_hash }
import ../helpers/designs { doodle, sample_designs }
import ../shapes/vector { Vector, xy }
import ./design { Design }
import ./grow { coat_for }

fn fingerprint(design: Design) -> Text {
  var text = ""
  for stripe in coat_for(design).stripes {
    text.add("\n{stripe.seed}:")
    for dab in stripe.dabs {
      text.add(" {dab.ink.center.x},{dab.ink.center.y},{dab.ink.radius},{dab.host else -1}")
    }
  }

  short_hash(text)
}

// Someone may have had these printed, so not one dab may move. The fingerprints were taken before
// there was a switch for a stripe on each line.
test "designs keep the very stripes that they've had" {
  set_time_limit(120s)
  expect sample_designs.map(fingerprint)
    == ["b4aea287b814", "2c73e95f477b", "6443d40f91e3", "d9de764ad80e", "9432d2bc55fa"]
  for at, known in [
    "95ef9a072c2c", "b9096a54e5f1", "b151d30506a4", "33eb14fb23d3", "54e0293b9457", "1013540649be",
  ] {
    expect fingerprint(doodle(u32(at + 2))) == known
  }
}

test "a doodle with bare cloth between a plain mark and the outline only gains a stripe there" {
  stripes = coat_for(doodle(1)).stripes
  expect stripes.size == 31 and fingerprint_of_middles(stripes[..30]) == "586c486a0b70"
  expect Vector.of(stripes[30].start()).distance_to(xy(130.0, 368.0)) < 10.0
}
