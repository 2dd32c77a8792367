import ../helpers/designs { mark }
import ./design { Spot }

fn degrees_at(marks: List<Mark>, x: F64, y: F64) -> F64 {
  flow = Flow.of(Design { marks, style: Style { waviness: 0 } })
  flow.heading(xy(x, y), ahead: xy(1.0, 1.0)).angle().to_degrees()
}

test "one line sets the direction everywhere" {
  marks = [mark(:direction, "300,300 400,400")]
  expect degrees_at(marks, 350.0, 350.0).is_near(45.0, 0.01)
  expect degrees_at(marks, 900.0, 100.0).is_near(45.0, 0.01)
}

test "lines that are drawn opposite ways agree" {
  marks = [mark(:direction, "300,300 300,500"), mark(:direction, "500,500 500,300")]
  expect degrees_at(marks, 400.0, 400.0).is_near(90.0, 0.01)
}

test "a line that goes down and comes back up is upright at its turn too" {
  marks = [mark(:direction, "400,400 400,414 400,428 400,414")]
  expect degrees_at(marks, 400.0, 440.0).is_near(90.0, 0.01)
}

test "scrubbing to and fro along a line gives that direction everywhere" (seed: u32) {
  var rng = random.new(seed)
  along = Vector.at_angle(rng.float() * tau)
  var spots: List<Spot> = [Spot { x: 500, y: 400 }], reached = 0.0
  for leg in 0..2 + rng.below(4) {
    way = if leg % 2 == 0 { 7.0 } else { -7.0 }
    for _ in 0..(if leg == 0 { 2 } else { 1 }) + rng.below(12) {
      reached += way
      spots.push(Spot.near(xy(500.0, 400.0) + along * reached))
    }
  }

  // A spot is a whole pixel, so a short step can be some degrees out.
  scrub = Mark { brush: :direction, radius: 30, spots }
  places = scrub.line().flat_map(place => [place - along * 15.0, place + along * 15.0])
  for heading in headings_at(places, [scrub]) {
    expect heading.dot(along).abs() > F64(15).to_radians().cos()
  }
}

test "each line rules nearby, and halfway they count equally" {
  marks = [mark(:direction, "200,350 200,450"), mark(:direction, "565,365 635,435")]
  expect degrees_at(marks, 200.0, 400.0).is_near(90.0, 0.5)
  expect degrees_at(marks, 600.0, 400.0).is_near(45.0, 0.5)
  expect degrees_at(marks, 400.0, 400.0).is_near(67.5, 2.5)
}

test "other brushes don't steer the stripes" {
  marks = [mark(:direction, "300,300 300,500"), mark(:broad, "400,400 600,400")]
  expect degrees_at(marks, 500.0, 400.0).is_near(90.0, 0.01)
}
