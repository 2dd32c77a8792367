import ../helpers/outlines { closed }
import ../helpers/plans { chosen, laid_out, laid_out_somehow }
import ../shapes/curves { Bounds, distance_to_line, is_inside }

fn expect_size(plan: Plan, part: Part, width: F64, height: F64) {
  both = plan.pieces.filter(placed => placed.piece.part == part)
  expect both.size == 2
  for placed in both {
    size = Bounds.around(plan.line(placed.line)).size()
    expect (size.x - width).abs() <= 2.0 and (size.y - height).abs() <= 2.0
  }
}

test "the first settings take no more than 9 m, and give the pieces their true sizes" {
  plan = laid_out(Settings {})
  expect plan.width_mm() == 1500 and plan.length_mm() <= 9000
  expect_size(plan, :hood, 727.0, 1016.0)
  expect_size(plan, :shoulders, 1316.0, 1349.0)
  expect_size(plan, :rump, 1380.0, 694.0)
  expect_size(plan, :front_leg, 1173.0, 1115.0)
  expect_size(plan, :back_leg, 1376.0, 1222.0)
}

test "a smaller suit has smaller pieces" {
  expect_size(laid_out(chosen(100, 10, 110)), :rump, 920.0, 463.0)
}

test "a piece that's too wide isn't shrunk" {
  expect plan_for(chosen(165, 20, 154)) is :too_wide(:rump, 155)
  expect plan_for(chosen(165, 20, 110)) is :too_wide(:rump, 155)
  expect_size(laid_out(chosen(165, 20, 155)), :rump, 1525.0, 770.0)
}

// This measures the lines themselves, without the bolt's boxes and strips.
fn expect_all_apart_on_the_cloth(plan: Plan) {
  expect plan.pieces.size == 10
  expect all_pieces.all(piece => plan.pieces.any(placed => placed.piece == piece))
  lines =
    (plan.pieces.map(placed => placed.line) + [plan.bar_line]).map(at => closed(plan.line(at)))
  (right, bottom) = (F64(plan.width_mm() - 10), F64(plan.length_mm() - 10))
  for number, line in lines {
    expect line.all(point => 10.0 <= point.x <= right and 10.0 <= point.y <= bottom)
    for other_number, other in lines {
      if other_number != number { expect_clear_of(line, other) }
    }
  }
}

fn expect_clear_of(line: [Vector], other: [Vector]) {
  expect not is_inside(line[0], other)
  for start in 0..other.size - 1 by 30 {
    stretch = other[start..min(start + 31, other.size)]
    Bounds { low, high } = Bounds.around(stretch)
    for point in line {
      if low.x - 10.0 < point.x < high.x + 10.0 and low.y - 10.0 < point.y < high.y + 10.0 {
        expect distance_to_line(point, stretch) > 9.999
      }
    }
  }
}

test "all ten pieces lie apart on the cloth that's bought, at any settings" (settings: Settings) {
  set_time_limit(120s)
  expect_all_apart_on_the_cloth(laid_out_somehow(settings))
}

test "all ten pieces lie apart on the cloth that's bought, at the extremes" {
  settings = chosen(each(90, 180), each(10, 30), each(110, 180))
  expect_all_apart_on_the_cloth(laid_out_somehow(settings))
}
