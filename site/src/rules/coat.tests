import ../helpers/stripes { coat_with, straight }
import ./cloth { Spacing, SpacingMap }
import ./stripe { Dab }

fn forking(take stripe: Stripe, host: Int, from: Int = 15, to: Int = 21) -> Stripe {
  for edit dab in stripe.dabs[from..to] { dab.host = host }
  stripe
}

test "a stripe starts only where the gap exceeds the spacing" {
  var coat = coat_with(spacing: 200)
  expect coat.add(straight(1000, 1000, 0, 40))
  expect not coat.add(straight(1200, 1000, 0, 40))
  expect coat.add(straight(1203, 1000, 0, 40))
  expect coat.stripes.size == 2
}

test "the spacing that counts is the one where the stripe starts" {
  spacing = SpacingMap.of(point => if point.x < 1000 { 150 } else { 400 })
  var coat = Coat(Cloth { spacing, plain_areas: [], stitches: [] })
  expect coat.add(straight(1000, 1000, 0, 40))
  expect not coat.add(straight(1300, 1000, 0, 40))
  expect coat.add(straight(800, 1000, 0, 40))
}

test "a stripe may not cross or touch another" {
  var coat = coat_with()
  expect coat.add(straight(1000, 1000, 0, 40))
  expect not coat.add(straight(620, 1420, 40, 0, radius: 0))
  expect not coat.add(straight(110, 1400, 40, 0))
  expect coat.add(straight(90, 1400, 40, 0))
}

// A hair of a stripe that goes this many steps each way, in turn.
fn winding(legs: [(Int, Int, Int)]) -> Stripe {
  var dabs = List<Dab>(), x = 5000, y = 4000
  for (steps, dx, dy) in legs {
    for _ in 0..steps {
      (x, y) = (x + dx, y + dy)
      dabs.push(Dab { ink: Disc { center: Point { x, y }, radius: 1 } })
    }
  }

  Stripe { dabs, seed: 0 }
}

test "a stripe may curl round, but not cross itself, however large its loop" {
  (lead, side) = (each(3..30), each(2, 3, 20))
  curl: List<(Int, Int, Int)> = [(lead + side, 45, 0), (side, 0, 45), (side, -44, 0)]
  var coat = coat_with()
  expect not coat.add(winding(curl + [(side + 1, 0, -44)]))
  expect coat.add(winding(curl + [(side, 0, -44)]))
}

test "a fork may run into its host, but not through it, and not into another stripe" {
  var coat = coat_with()
  expect coat.add(straight(1000, 1000, 0, 40))
  expect not coat.add(forking(straight(210, 1400, 40, 0), 0))
  expect not coat.add(forking(straight(190, 1400, 40, 0), 7))
  expect coat.add(forking(straight(190, 1400, 40, 0), 0))
  expect coat.stripes.map(stripe => stripe.fork_count()) == [0, 1]
}

// Whether the stripe may join one that runs down x = 1000. Its head and its tail have the same
// rules, so the answer has to be the same when it's turned round.
fn may_join(stripe: Stripe, spacing: Spacing = 200) -> Bool {
  turned = Stripe { dabs: stripe.dabs.reversed(), seed: stripe.dabs.size - 1 - stripe.seed }
  answers = [stripe, turned].map(proposal => {
    var coat = coat_with(spacing: spacing)
    expect coat.add(straight(1000, 1000, 0, 40))
    coat.add(proposal)
  })

  expect answers[0] == answers[1]
  answers[0]
}

test "a fork has to get to its host's middle, and may not just lean on it" {
  expect may_join(forking(straight(180, 1400, 40, 0), 0))
  expect not may_join(forking(straight(179, 1400, 40, 0), 0))
}

test "a fork has to name an earlier stripe, even if it touches nothing" {
  apart = straight(2000, 1000, 0, 40)
  expect may_join(apart)
  expect not may_join(forking(apart, each(-1, 0, 1)))
}

test "a stripe may not run into its neighbor and then go on" {
  var stripe = forking(straight(190, 1400, 40, 0), 0)
  stripe.dabs.extend(forking(straight(960, 1430, -30, 30), 0, from: 0, to: 4).dabs)
  expect not may_join(stripe)
}

test "a fork is no longer than four spacings, and leaves its stripe's start alone" {
  stripe = straight(190, 1400, 40, 0)
  expect may_join(forking(stripe, 0, from: 5), spacing: 180)
  expect not may_join(forking(stripe, 0, from: 5), spacing: 179)
  expect may_join(Stripe { ..forking(stripe, 0, from: 5), seed: 4 })
  expect not may_join(Stripe { ..forking(stripe, 0, from: 5), seed: 5 })
}

test "a fork may not be so wide that it comes out on its host's far side" {
  expect may_join(forking(straight(190, 1400, 40, 0, radius: 59), 0))
  expect not may_join(forking(straight(190, 1400, 40, 0, radius: 60), 0))
}

test "not even a stripe's edge may enter a plain area" {
  var coat = coat_with(plain_areas: [Disc { center: Point { x: 1000, y: 1400 }, radius: 200 }])
  expect not coat.add(straight(1240, 1000, 0, 40))
  expect coat.add(straight(1260, 1000, 0, 40))
}

test "a stripe may run through a seam, but not end or fork at one" {
  var coat = coat_with(stitches: List.filled_by(200, at => Point { x: at * 20, y: 2000 }))
  expect not coat.add(straight(1000, 1170, 0, 40))
  expect not coat.add(straight(1000, 2030, 0, 40))
  expect not coat.add(forking(straight(1000, 1320, 0, 40), 0))
  expect coat.add(straight(1000, 1320, 0, 40))
}

test "a fork that's sound in every other way may not be beside a stitch" {
  aside = each(50, 51)
  var coat = coat_with(stitches: [Point { x: 830, y: 1400 + aside }])
  expect coat.add(straight(1000, 1000, 0, 40))
  expect coat.add(forking(straight(190, 1400, 40, 0), 0)) == (aside == 51)
}

test "a stripe may not be empty, or jump over anything" {
  var coat = coat_with()
  expect not coat.add(Stripe { dabs: [], seed: 0 })
  expect not coat.add(straight(1000, 1000, 0, longest_step + 1))
}

test "a refused stripe doesn't take later forks with it" {
  first = straight(3000, 1000, 0, 40)
  too_close = straight(3150, 1000, 0, 40)
  host = straight(1000, 1000, 0, 40)
  branch = straight(190, 1400, 40, 0)
  orphan = straight(3960, 1400, -40, 0)
  var coat = coat_with()
  expect coat.fill([first, too_close, host, forking(branch, 2), forking(orphan, 1)]) == [0, 2, 3, 4]
  expect coat.stripes == [first, host, forking(branch, 1), orphan]
}
