import ../helpers/stripes { coat_with, sample_coat, seam, straight }
import ../rules/geometry { Disc, Radius }
import ../rules/stripe { Dab }
import ./curves { points, resampled }
import ./vector { xy }

test "each crossing is one pair, in the middle of its stripe" {
  expect pairs_along(seam, sample_coat()).map(pair => (pair.stripe, pair.place))
    == [(1, xy(100.0, 200.0)), (3, xy(230.0, 200.0))]
}

test "a stripe that crosses a seam twice makes two pairs" {
  there = List.filled_by(30, at => Point { x: 700 + at * 20, y: 1700 })
  back = List.filled_by(30, at => Point { x: 1280 - at * 20, y: 2300 })
  expect pairs_along(there + back, sample_coat()).map(pair => pair.stripe) == [1, 1]
}

// Where one stripe's threads are tied, on a seam that has a stitch at each even x along y = 200.
fn threads_of(stripe: Stripe) -> List<Vector> {
  var coat = coat_with(stitches: seam)
  expect coat.add(stripe)
  pairs_along(seam, coat).map(pair => pair.place)
}

fn through(corners: Str, radius: Radius) -> Stripe {
  line = points(corners)
  var centers: List<Vector> = [line[0]]
  for at in 1..line.size { centers.extend(resampled(line[at - 1..=at], 4.0)[1..]) }
  Stripe {
    dabs: centers.map(center => Dab { ink: Disc { center: center.point(), radius } }),
    seed: 0,
  }
}

test "a hair of a stripe has a thread between two stitches, but one with no ink has none" {
  expect threads_of(straight(1010, 1620, 0, 40, radius: 1)) == [xy(101.0, 200.0)]
  expect threads_of(straight(1010, 1620, 0, 40, radius: 0)) == []
}

test "a thin stripe that runs right along a seam has one thread" {
  expect threads_of(through("101,180 101,200 201,200 201,220", 3)).size == 1
  expect threads_of(through("101,180 101,199.7 201,199.7 201,180", 6)).size == 1
}

test "a stripe that's in line with a span meets it where they overlap" {
  span = Segment { from: Point { x: 1000, y: 2000 }, to: Point { x: 1020, y: 2000 } }
  step = Segment { from: Point { x: 1050, y: 2000 }, to: Point { x: 1010, y: 2000 } }
  expect meeting_place(span, step) == xy(101.0, 200.0)
}

test "a stripe whose edge lies on a seam has a thread, and one beside it has none" {
  expect threads_of(through("80,180 100,197 140,197 160,180", 50)) == [xy(120.0, 200.0)]
  expect threads_of(through("80,180 100,194.5 140,194.5 160,180", 50)) == []
}

test "a stripe that comes straight back has one thread, and one that stays away a while has two" {
  expect threads_of(through("101,180 101,210 109,210 109,180", 3)) == [xy(101.0, 200.0)]
  expect threads_of(through("101,180 101,210 111,210 111,180", 3))
    == [xy(101.0, 200.0), xy(111.0, 200.0)]
}

test "a thread isn't tied in the gap that a stripe skips" {
  [thread] = threads_of(through("80,180 96,199.6 100,199.6 103,197 106,199.6 110,199.6 126,180", 8))
    else panic("there should be one thread")
  expect thread.x <= 100.0 or thread.x >= 106.0
}

test "a thread is tied where its stripe crosses, and not where its edge comes back" {
  expect threads_of(through("101,180 101,204 105,204 107,200.2 121,200.2 121,220", 4))
    == [xy(101.0, 200.0)]
}
