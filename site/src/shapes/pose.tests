import ./curves { resampled }
import ./suit

test "a pose that's at rest moves nothing" (x: u16, y: u16) {
  point = xy(F64(x % 1000), F64(y % 800))
  expect Pose {}.place(point) == point
}

test "a leg swings without taking the belly or the other leg with it" {
  pose = Pose { front: Leg { swing: 0.3 } }
  expect pose.place(xy(612.0, 760.0)).x.is_near(612.0 - 260.0 * 0.3.sin(), 0.01)
  for still in [xy(440.0, 580.0), xy(220.0, 760.0), xy(800.0, 200.0)] {
    expect pose.place(still) == still
  }
}

// A tear would show as a stripe that jumps, or crosses its neighbor.
test "no stride tears the suit" (hundredths: u16) {
  stance = trotting(F64(hundredths) / 100.0, 1.0, nod: 0.2)
  outline = resampled(suit.outline, 2.0).map(point => stance.near.place(point))
  for at in 1..outline.size { expect outline[at - 1].distance_to(outline[at]) < 6.0 }
}
