import ../helpers/outlines { closed }
import ../shapes/curves { distance_to_line, is_inside, length_of, points }
import ../shapes/suit { Part }
import ../shapes/vector { xy }
import ./settings { Settings }
import ./sewing { sewing_line_of }

test "an L gets five round corners and a sharp one" {
  line = outside_of(points("0,0 50,0 50,50 100,50 100,100 0,100"), 10.0)
  expect line.any(point => point.distance_to(xy(60.0, 40.0)) < 0.001)

  // Its sides are 400 long, less 20 at the inner corner, and five quarter circles are 78.5.
  expect (length_of(closed(line)) - 458.5).abs() < 0.1
}

fn expect_one_allowance_outside(part: Part, settings: Settings) {
  (sewing, scale) = (closed(sewing_line_of(part)), settings.mm_per_pixel())
  allowance = F64(settings.allowance_mm)
  cutting = closed(outside_of(sewing_line_of(part), allowance / scale))
  for at in 1..cutting.size {
    for point in [cutting[at], cutting[at].toward(cutting[at - 1], 0.5)] {
      expect (distance_to_line(point, sewing) * scale - allowance).abs() < 0.1
    }
  }

  expect sewing.all(point => is_inside(point, cutting))
}

test "a cutting line is one allowance outside its sewing line, at the extremes" {
  settings = Settings { face_height_cm: each(90, 180), allowance_mm: each(10, 30) }
  expect_one_allowance_outside(each(Part.all), settings)
}

test "a cutting line is one allowance outside its sewing line, at any settings" (
  part: Part,
  settings: Settings,
) {
  set_time_limit(120s)
  expect_one_allowance_outside(part, settings)
}
