import random
import ../helpers/designs { doodle, doodle_from }
import ../helpers/outlines { corners_across, pokes_into }
import ../helpers/poses { any_pose }
import ../stripes/grow { coat_for }
import ../stripes/guide { depth_at }
import ./curves { distance_to_line, resampled }

test "with half the detail, each stripe keeps to its place, and out of plain marks" (seed: u32) {
  set_time_limit(120s)
  design = doodle(seed)
  coat = coat_for(design)
  bands = Hide.of(coat).bands
  expect bands.size == coat.stripes.size
  for number, band in bands {
    dabs = coat.stripes[number].dabs
    for at, dab in dabs {
      is_skipped = at % 2 == 1 and at < dabs.size - 1
      expect is_skipped or corners_across(dab, band) is not none
    }
  }

  edges = bands.flat_map(band => resampled(band, 2.0))
  for plain in design.marks_of(:plain) {
    line = plain.line()
    expect edges.all(place => distance_to_line(place, line) > plain.reach())
  }
}

test "on a trotting animal, a stripe touches no other but its host or its fork" (seed: u32) {
  set_time_limit(120s)
  var rng = random.new(seed)
  coat = coat_for(doodle_from(edit rng, seed))
  pose = any_pose(edit rng)
  bands = Hide.of(coat).bands
  showing = bands.map(
    band => band.filter(corner => depth_at(corner) > 0.0).map(corner => pose.place(corner))
  )
  for number, band in bands {
    bent = band.map(corner => pose.place(corner))
    for other, corners in showing {
      are_joined = coat.stripes[number].dabs.any(dab => dab.host == other)
        or coat.stripes[other].dabs.any(dab => dab.host == number)
      expect other == number or are_joined or not pokes_into(corners, bent)
    }
  }
}
