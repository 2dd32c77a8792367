// What the tracer does with "A stripe on each line" turned on.
import ../helpers/coats { expect_drawing_keeps_the_rules, holes_in, loose_forks, middle_of }
import ../helpers/designs { lined_doodle, mark, on_each_line, upright }
import ../rules/coat { Coat }
import ../rules/stripe { Stripe }
import ../shapes/curves { points }
import ../shapes/suit
import ../shapes/vector { Vector, xy }
import ./design { Design, Mark }
import ./grow { coat_for, has_every_proposal }
import ./guide { Guide, depth_at }
import ./samples

fn starts_of(coat: Coat) -> List<Vector> { coat.stripes.map(stripe => Vector.of(stripe.start())) }

// The first of these upright lines has its middle at 400,400, and the spacing is 30.
fn upright_and(marks: [Mark]) -> Design { Design { ..upright(), marks: upright().marks + marks } }

fn upright_through(x: Int, y: Int) -> Mark { mark(:direction, "{x},{y - 40} {x},{y} {x},{y + 40}") }

test "each of the starter's lines can start a stripe, in the order that they were drawn" {
  expect starts_of(coat_for(on_each_line(samples.starter)))[..6]
    == points("515,431 296,391 712,228 620,604 227,581 847,250")
}

test "only direction lines start stripes, and one line has the same stripes either way" {
  design = upright_and([mark(:broad, "200,400"), mark(:fine, "600,400"), mark(:plain, "300,320")])
  expect coat_for(on_each_line(design)).stripes == coat_for(design).stripes
  expect coat_for(on_each_line(Design { marks: design.marks[1..] })).stripes.is_empty()
}

test "a line starts no stripe within the spacing of an earlier line's stripe" {
  for (x, y) in [(400, 400), (415, 400), (430, 400), (400, 520), (380, 320)] {
    design = upright_and([upright_through(x, y)])
    expect coat_for(on_each_line(design)).stripes == coat_for(design).stripes
  }

  design = on_each_line(upright_and([upright_through(369, 400)]))
  expect starts_of(coat_for(design))[..2] == points("400,400 369,400")
}

test "the gap that a line needs is the local spacing" {
  broad = upright_and([mark(:broad, "380,350", radius: 56), upright_through(360, 350)])
  expect not starts_of(coat_for(on_each_line(broad))).has(xy(360.0, 350.0))
  fine = upright_and([mark(:fine, "380,350", radius: 56), upright_through(380, 350)])
  expect starts_of(coat_for(on_each_line(fine)))[1] == xy(380.0, 350.0)
}

test "a line that can't start a stripe doesn't hold up the later ones" {
  // It's crowded, on a plain mark, off the suit, or has no middle at all.
  blocked = each(
    upright_through(410, 350),
    upright_through(250, 350),
    upright_through(300, 100),
    mark(:direction, ""),
  )
  design = upright_and([blocked, upright_through(560, 400), mark(:plain, "250,350")])
  expect starts_of(coat_for(on_each_line(design)))[..2] == points("400,400 560,400")
}

test "the later lines start stripes even if the first can't" {
  marks = [mark(:plain, "400,400"), upright_through(560, 400), upright_through(250, 350)]
  expect starts_of(coat_for(on_each_line(upright_and(marks))))[..2] == points("560,400 250,350")
}

test "a line whose middle is on a seam starts a stripe across it" {
  design = on_each_line(upright_and([upright_through(520, 452)]))
  expect starts_of(coat_for(design))[1] == xy(520.0, 452.0)
}

fn is_within_reach(stripes: [Stripe], place: Vector, reach: F64) -> Bool {
  stripes.any(stripe => middle_of(stripe.dabs).any(center => center.distance_to(place) < reach))
}

// How far a stripe could surely run from here, turning gently, and end clear of the seams.
fn clear_run(start: Vector, first_heading: Vector, earlier: [Stripe], guide: Guide) -> F64 {
  var place = start, heading = first_heading, run = 0.0
  for steps in 1..30 {
    turned = guide.flow.heading(place + heading * 2.0, ahead: heading)
    if turned.dot(heading) < 0.9 or turned.dot(first_heading) < 0.0 { break }
    (place, heading) = (place + turned * 4.0, turned)
    if depth_at(place) < -12.0 or guide.room_at(place) < 6.0 { break }
    if is_within_reach(earlier, place, guide.spacing(place) * 0.6) { break }
    if suit.distance_to_seam(place) > 8.0 { run = F64(steps) * 4.0 }
  }

  run
}

// Whether it's on the suit, in a gap, clear of plain marks, and has room for more than a speck.
fn has_room_at(middle: Vector, earlier: [Stripe], guide: Guide) -> Bool {
  (spacing, heading) = (guide.spacing(middle), guide.flow.heading(middle))
  runs = [1.0, -1.0].map(way => clear_run(middle, heading * way, earlier, guide))
  depth_at(middle) >= 0.0
    and not is_within_reach(earlier, middle, spacing + 0.5)
    and guide.room_at(middle) > 5.0 + spacing * 0.2
    and min(runs[0], runs[1]) > 0.0
    and runs[0] + runs[1] > spacing * 1.3
}

// The middles that had room for the next stripe, and didn't get it.
fn missed_middles(design: Design) -> List<Vector> {
  (coat, guide) = (coat_for(design), Guide.of(design))
  var started = 0, missed = List<Vector>()
  for direction in design.marks_of(:direction) {
    middle = direction.line()[direction.spots.size / 2]
    if starts_of(coat).get(started) == middle {
      started += 1
    } else if has_room_at(middle, coat.stripes[..started], guide) {
      missed.push(middle)
    }
  }

  missed
}

test "each line of a doodle that has room starts the next stripe" (seed: u32) {
  set_time_limit(120s)
  expect missed_middles(lined_doodle(seed)) == []
}

// In each of these, the arm that was grown first came round and left no room for the other.
test "a line starts its stripe in a spiral, or where a ring crosses a seam" {
  for (seed, x, y) in [(1290, 458.0, 477.0), (2625, 308.0, 313.0), (1613148801, 363.0, 438.0)] {
    expect starts_of(coat_for(lined_doodle(u32(seed)))).has(xy(x, y))
  }
}

test "a line whose stripe would only be a speck starts none" {
  marks = [mark(:plain, "560,365", radius: 12), mark(:plain, "560,435", radius: 12)]
  design = on_each_line(upright_and(marks + [upright_through(560, 400)]))
  expect not starts_of(coat_for(design)).has(xy(560.0, 400.0))
}

test "with a stripe on each line, a doodle keeps the rules and has no holes" (seed: u32) {
  set_time_limit(120s)
  design = lined_doodle(seed)
  expect has_every_proposal(design)
  expect_drawing_keeps_the_rules(design)
  expect holes_in(design) == [] and loose_forks(coat_for(design)) == []
}
