import random
import ../helpers/coats {
  crossings, expect_drawing_keeps_the_rules, fingerprint_of_middles, holes_in, loose_forks,
  middle_of, middles_of, short_hash, spacing_at,
}
import ../helpers/designs {
  doodle, doodle_from, lined_doodle, mark, on_each_line, sample_designs, upright,
}
import ../shapes/bands { band_around }
import ../shapes/curves { distance_to_line, is_inside, points }
import ../shapes/suit
import ../shapes/vector { Vector, xy }
import ./design { Mark, Spot, Style }
import ./guide { depth_at }
import ./samples

test "a suit with no direction has no stripes" {
  expect coat_for(Design {}).stripes.is_empty()
  expect coat_for(Design { marks: [mark(:broad, "400,400")] }).stripes.is_empty()
}

test "one upright line gives upright stripes, just over the spacing apart" (
  spacing: design.BaseSpacing,
) {
  coat = coat_for(upright(spacing: spacing))
  across = crossings(coat, 470.0, 200.0, 650.0)
  expect across.has(400.0) and across.size >= 9
  for at in 1..across.size {
    expect (across[at] - across[at - 1]).is_near(F64(spacing) + 0.8, 0.11)
  }
}

test "boldness is the share of the cloth that's black" (boldness: design.Boldness) {
  var design = upright()
  design.style.boldness = boldness
  bands = coat_for(design).stripes.map(stripe => band_around(stripe.dabs))
  row = List.filled_by(308, at => xy(246.05 + F64(at), 470.0))
  black = row.count(place => bands.any(band => is_inside(place, band)))
  expect (F64(black) / 3.08).is_near(F64(boldness), 3.0)
}

test "where lines fan out, new stripes start" {
  marks = [mark(:direction, "380,540 250,300"), mark(:direction, "480,540 610,300")]
  coat = coat_for(Design { marks })
  expect crossings(coat, 320.0, 260.0, 600.0).size >= crossings(coat, 520.0, 370.0, 490.0).size + 4
}

test "a stripe tapers to a point at a plain area" {
  var design = upright()
  design.marks.push(mark(:plain, "400,520", radius: 40))
  dabs = coat_for(design).stripes[0].dabs
  tip = dabs.max_by(dab => dab.ink.center.y) else panic("a stripe has dabs")
  expect 4700 <= tip.ink.center.y < 4800 and tip.ink.radius < 5
  expect dabs.any(dab => dab.ink.radius > 70)
}

// Other files' tests use this too. It's here since `proposals` is private.
pub fn has_every_proposal(design: Design) -> Bool {
  coat_for(design).stripes == proposals(design, Guide.of(design))
}

test "the coat accepts every stripe that's proposed for a doodle" (seed: u32) {
  set_time_limit(120s)
  expect has_every_proposal(doodle(seed))
}

test "the coat accepts every stripe that's proposed for any design at all" (design: Design) {
  set_time_limit(120s)
  expect has_every_proposal(design)
}

test "the coat accepts every stripe of the designs that come with the page" {
  expect has_every_proposal(sample_designs[each(0..sample_designs.size)])
}

// This one once had a fine fork that was pulled back from a seam, and left touching its host.
test "a fork near a seam stays a fork" {
  var rng = random.new(8)
  for seed in 0..92 { _ = doodle_from(edit rng, u32(seed)) }
  expect has_every_proposal(doodle_from(edit rng, 92))
}

// In each of these a fork was wider than its host, a little way along where the host narrows.
test "a fork is tucked into a host that narrows" {
  expect has_every_proposal(doodle(each(426, 4692)))
}

test "a stripe isn't lost for forking inside a tight turn" {
  marks = [
    mark(:direction, "5,623 896,152 812,215 367,631 387,151 857,502 737,722"),
    mark(:direction, "259,243 761,272 566,545"),
  ]

  style = Style { spacing: 48, boldness: 25, forking: 100, waviness: 57, seed: 2105 }
  expect has_every_proposal(Design { marks, style })
}

test "no part of the starter's cloth is far from a stripe" {
  coat = coat_for(samples.starter)
  guide = Guide.of(samples.starter)
  lines = middles_of(coat)
  for x in 100..960 by 15 {
    for y in 80..720 by 15 {
      place = xy(F64(x), F64(y))
      if depth_at(place) < 5.0 { continue }
      expect lines.any(line => distance_to_line(place, line) < guide.spacing(place) * 1.2)
    }
  }
}

test "a doodle's stripes leave no holes" (seed: u32) {
  set_time_limit(120s)
  expect holes_in(doodle(seed)) == []
}

// Rings that closed on themselves used to be given up.
test "a circle is filled with rings" {
  set_time_limit(120s)
  center = xy(each(300.0, 530.0, 640.0), 340.0)
  spots =
    List.filled_by(37, at => Spot.near(center + Vector.at_angle(F64(at * 10).to_radians()) * 70.0))
  style = Style { spacing: each(18, 24, 30, 48), waviness: 0 }
  expect holes_in(Design { marks: [Mark { brush: :direction, radius: 30, spots }], style }) == []
}

test "the eye of a doodled whorl isn't left bare" { expect holes_in(doodle(4506)) == [] }

fn fork_count(forking: design.Percent) -> Int {
  design = Design { ..samples.starter, style: Style { forking } }
  coat_for(design).stripes.sum(stripe => stripe.fork_count())
}

test "crowded stripes fork as often as the style asks" {
  expect fork_count(0) == 0
  expect 0 < fork_count(40) < fork_count(100)
}

test "a fork ends inside its host's ink" (seed: u32) {
  coat = coat_for(Design { ..samples.starter, style: Style { seed } })
  for stripe in coat.stripes {
    for end in [stripe.dabs[0], stripe.dabs[stripe.dabs.size - 1]] {
      host = coat.stripes[end.host else continue]
      expect is_inside(Vector.of(end.ink.center), band_around(host.dabs))
    }
  }
}

test "Barcode's forks still join when its stripes are fine and thin" {
  var design = samples.grevys
  design.marks.push(mark(:fine, "150,420 700,440", radius: 40))
  design.style.boldness = 25
  coat = coat_for(design)
  expect coat.stripes.any(stripe => stripe.fork_count() > 0) and loose_forks(coat) == []
}

test "every fork of a doodle is drawn joined to its host, bold or thin" (seed: u32) {
  set_time_limit(120s)
  var rng = random.new(seed)
  var design = doodle_from(edit rng, seed)
  expect loose_forks(coat_for(design)) == []

  design.marks.push(mark(:fine, "160,330 720,330 720,480 160,480", radius: 56))
  design.style = Style { ..design.style, spacing: 18 + rng.below(10), boldness: 25 + rng.below(15) }
  expect loose_forks(coat_for(design)) == []
}

test "what's drawn keeps the rules" (seed: u32) {
  set_time_limit(120s)
  expect_drawing_keeps_the_rules(doodle(seed))
}

// The spacing that the keeper asked for, in pixels. It's none where a mark is fading out. The
// spacing is kept for small squares, so that has 15 pixels to spare on each side.
fn asked_for(design: Design, place: Vector) -> F64? {
  chosen = F64(design.style.spacing)
  for painted in reverse design.marks {
    distance = distance_to_line(place, painted.line())
    if painted.brush is :direction | :plain or distance > F64(painted.radius) + 70.0 { continue }
    if distance > F64(painted.radius) * 0.8 - 15.0 { return none }
    return chosen * if painted.brush == :broad { 1.6 } else { 0.58 }
  }

  chosen
}

test "a coat's spacing is what was last painted there, or else the style's" (seed: u32) {
  set_time_limit(120s)
  var rng = random.new(seed)
  design = doodle_from(edit rng, seed)
  coat = coat_for(design)
  for _ in 0..1000 {
    place = xy(rng.float() * 1000.0, rng.float() * 800.0)
    wanted = asked_for(design, place) else continue
    expect spacing_at(coat, place).is_near(wanted, 0.05)
  }
}

fn crosses_itself(stripe: Stripe) -> Bool {
  any later in 2..stripe.dabs.size - 1 {
    any earlier in 0..later - 1 { stripe.step(later).meets(stripe.step(earlier)) }
  }
}

test "no stripe crosses itself" (seed: u32) {
  set_time_limit(120s)
  expect not coat_for(doodle(seed)).stripes.any(crosses_itself)
}

// A stripe in this one went round in a loop, and then forked across its own other end.
test "a fork doesn't cut across its own stripe" {
  expect not coat_for(doodle(103)).stripes.any(crosses_itself)
}

fn fingerprint(design: Design) -> Text {
  var text = ""
  for stripe in coat_for(design).stripes {
    text.add("\n{stripe.seed}:")
    for dab in stripe.dabs {
      text.add(" {dab.ink.center.x},{dab.ink.center.y},{dab.ink.radius},{dab.host else -1}")
    }
  }

  short_hash(text)
}

// Someone may have had these printed, so not one dab may move. The fingerprints were taken before
// there was a switch for a stripe on each line.
test "designs keep the very stripes that they've had" {
  set_time_limit(120s)
  expect sample_designs.map(fingerprint)
    == ["b4aea287b814", "2c73e95f477b", "6443d40f91e3", "d9de764ad80e", "9432d2bc55fa"]
  for at, known in [
    "95ef9a072c2c", "b9096a54e5f1", "b151d30506a4", "33eb14fb23d3", "54e0293b9457", "1013540649be",
  ] {
    expect fingerprint(doodle(u32(at + 2))) == known
  }
}

test "a doodle with bare cloth between a plain mark and the outline only gains a stripe there" {
  stripes = coat_for(doodle(1)).stripes
  expect stripes.size == 31 and fingerprint_of_middles(stripes[..30]) == "586c486a0b70"
  expect Vector.of(stripes[30].start()).distance_to(xy(130.0, 368.0)) < 10.0
}

fn starts_of(coat: Coat) -> List<Vector> { coat.stripes.map(stripe => Vector.of(stripe.start())) }

// The first of these upright lines has its middle at 400,400, and the spacing is 30.
fn upright_and(marks: [Mark]) -> Design { Design { ..upright(), marks: upright().marks + marks } }

fn upright_through(x: Int, y: Int) -> Mark { mark(:direction, "{x},{y - 40} {x},{y} {x},{y + 40}") }

test "each of the starter's lines can start a stripe, in the order that they were drawn" {
  expect starts_of(coat_for(on_each_line(samples.starter)))[..6]
    == points("515,431 296,391 712,228 620,604 227,581 847,250")
}

test "only direction lines start stripes, and one line has the same stripes either way" {
  design = upright_and([mark(:broad, "200,400"), mark(:fine, "600,400"), mark(:plain, "300,320")])
  expect coat_for(on_each_line(design)).stripes == coat_for(design).stripes
  expect coat_for(on_each_line(Design { marks: design.marks[1..] })).stripes.is_empty()
}

test "a line starts no stripe within the spacing of an earlier line's stripe" {
  for (x, y) in [(400, 400), (415, 400), (430, 400), (400, 520), (380, 320)] {
    design = upright_and([upright_through(x, y)])
    expect coat_for(on_each_line(design)).stripes == coat_for(design).stripes
  }

  design = on_each_line(upright_and([upright_through(369, 400)]))
  expect starts_of(coat_for(design))[..2] == points("400,400 369,400")
}

test "the gap that a line needs is the local spacing" {
  broad = upright_and([mark(:broad, "380,350", radius: 56), upright_through(360, 350)])
  expect not starts_of(coat_for(on_each_line(broad))).has(xy(360.0, 350.0))
  fine = upright_and([mark(:fine, "380,350", radius: 56), upright_through(380, 350)])
  expect starts_of(coat_for(on_each_line(fine)))[1] == xy(380.0, 350.0)
}

test "a line that can't start a stripe doesn't hold up the later ones" {
  // It's crowded, on a plain mark, off the suit, or has no middle at all.
  blocked = each(
    upright_through(410, 350),
    upright_through(250, 350),
    upright_through(300, 100),
    mark(:direction, ""),
  )
  design = upright_and([blocked, upright_through(560, 400), mark(:plain, "250,350")])
  expect starts_of(coat_for(on_each_line(design)))[..2] == points("400,400 560,400")
}

test "the later lines start stripes even if the first can't" {
  marks = [mark(:plain, "400,400"), upright_through(560, 400), upright_through(250, 350)]
  expect starts_of(coat_for(on_each_line(upright_and(marks))))[..2] == points("560,400 250,350")
}

test "a line whose middle is on a seam starts a stripe across it" {
  design = on_each_line(upright_and([upright_through(520, 452)]))
  expect starts_of(coat_for(design))[1] == xy(520.0, 452.0)
}

fn is_within_reach(stripes: [Stripe], place: Vector, reach: F64) -> Bool {
  stripes.any(stripe => middle_of(stripe.dabs).any(center => center.distance_to(place) < reach))
}

// How far a stripe could surely run from here, turning gently, and end clear of the seams.
fn clear_run(start: Vector, first_heading: Vector, earlier: [Stripe], guide: Guide) -> F64 {
  var place = start, heading = first_heading, run = 0.0
  for steps in 1..30 {
    turned = guide.flow.heading(place + heading * 2.0, ahead: heading)
    if turned.dot(heading) < 0.9 or turned.dot(first_heading) < 0.0 { break }
    (place, heading) = (place + turned * 4.0, turned)
    if depth_at(place) < -12.0 or guide.room_at(place) < 6.0 { break }
    if is_within_reach(earlier, place, guide.spacing(place) * 0.6) { break }
    if suit.distance_to_seam(place) > 8.0 { run = F64(steps) * 4.0 }
  }

  run
}

// Whether it's on the suit, in a gap, clear of plain marks, and has room for more than a speck.
fn has_room_at(middle: Vector, earlier: [Stripe], guide: Guide) -> Bool {
  (spacing, heading) = (guide.spacing(middle), guide.flow.heading(middle))
  runs = [1.0, -1.0].map(way => clear_run(middle, heading * way, earlier, guide))
  depth_at(middle) >= 0.0
    and not is_within_reach(earlier, middle, spacing + 0.5)
    and guide.room_at(middle) > 5.0 + spacing * 0.2
    and min(runs[0], runs[1]) > 0.0
    and runs[0] + runs[1] > spacing * 1.3
}

// The middles that had room for the next stripe, and didn't get it.
fn missed_middles(design: Design) -> List<Vector> {
  (coat, guide) = (coat_for(design), Guide.of(design))
  var started = 0, missed = List<Vector>()
  for direction in design.marks_of(:direction) {
    middle = direction.line()[direction.spots.size / 2]
    if starts_of(coat).get(started) == middle {
      started += 1
    } else if has_room_at(middle, coat.stripes[..started], guide) {
      missed.push(middle)
    }
  }

  missed
}

test "each line of a doodle that has room starts the next stripe" (seed: u32) {
  set_time_limit(120s)
  expect missed_middles(lined_doodle(seed)) == []
}

// In each of these, the arm that was grown first came round and left no room for the other.
test "a line starts its stripe in a spiral, or where a ring crosses a seam" {
  for (seed, x, y) in [(1290, 458.0, 477.0), (2625, 308.0, 313.0), (1613148801, 363.0, 438.0)] {
    expect starts_of(coat_for(lined_doodle(u32(seed)))).has(xy(x, y))
  }
}

test "a line whose stripe would only be a speck starts none" {
  marks = [mark(:plain, "560,365", radius: 12), mark(:plain, "560,435", radius: 12)]
  design = on_each_line(upright_and(marks + [upright_through(560, 400)]))
  expect not starts_of(coat_for(design)).has(xy(560.0, 400.0))
}

test "with a stripe on each line, a doodle keeps the rules and has no holes" (seed: u32) {
  set_time_limit(120s)
  design = lined_doodle(seed)
  expect has_every_proposal(design)
  expect_drawing_keeps_the_rules(design)
  expect holes_in(design) == [] and loose_forks(coat_for(design)) == []
}
