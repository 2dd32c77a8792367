import random
import ../helpers/poses { any_pose }
import ./curves { is_inside, resampled }
import ./suit

test "a pose that's at rest moves nothing" (x: u16, y: u16) {
  point = xy(F64(x % 1000), F64(y % 800))
  expect Pose {}.place(point) == point
}

test "a leg swings without taking the belly or the other leg with it" {
  pose = Pose { front: Leg { swing: 0.3 } }
  expect pose.place(xy(612.0, 760.0)).x.is_near(612.0 - 260.0 * 0.3.sin(), 0.01)
  for still in [xy(440.0, 580.0), xy(220.0, 760.0), xy(800.0, 200.0)] {
    expect pose.place(still) == still
  }
}

// A tear would show as a stripe that jumps, or crosses its neighbor.
test "no stride tears the suit" (hundredths: u16) {
  stance = trotting(F64(hundredths) / 100.0, 1.0, nod: 0.2)
  outline = resampled(suit.outline, 2.0).map(point => stance.near.place(point))
  for at in 1..outline.size { expect outline[at - 1].distance_to(outline[at]) < 6.0 }
}

// A fold would lay one stripe over another. Each tiny corner straddles a multiple of ten, since
// that's where one joint takes over from the next.
test "no pose folds or tears the cloth anywhere" (seed: u32) {
  set_time_limit(120s)
  var rng = random.new(seed)
  pose = any_pose(edit rng)
  for x in 100..970 by 10 {
    for y in 70..730 by 10 {
      point = xy(F64(x) - 0.01, F64(y) - 0.01)
      corner = pose.place(point)
      across = (pose.place(point + xy(0.02, 0.0)) - corner) / 0.02
      down = (pose.place(point + xy(0.0, 0.02)) - corner) / 0.02
      is_smooth = across.sideways().dot(down) > 0.0 and max(across.length(), down.length()) < 3.0
      expect is_smooth or not is_inside(point, suit.outline)
    }
  }
}
