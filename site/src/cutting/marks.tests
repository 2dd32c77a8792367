import ../helpers/outlines { closed }
import ../helpers/plans { chosen, laid_out, laid_out_somehow }
import ../shapes/curves { distance_to_line, is_inside, resampled }
import ./plan { Plan }
import ./settings { Settings }
import ./sewing { sewing_line_of }

fn expect_marks_in_the_allowances(plan: Plan) {
  allowance = F64(plan.settings.allowance_mm)
  for placed in plan.pieces {
    sewing = closed(placed.all_on_cloth(sewing_line_of(placed.piece.part)))
    cutting = plan.line(placed.line)
    marks = notches_of(placed, allowance) + labels_of(placed, allowance).map(label => label.tag())
    for number, mark in marks {
      for point in mark + resampled(closed(mark), 8.0) {
        expect is_inside(point, cutting) and not is_inside(point, sewing)
        expect distance_to_line(point, sewing) >= 5.0
      }

      for other in marks[..number] { expect distance_to_line(mark[0], closed(other)) > 10.0 }
    }
  }
}

test "notches, letters and names are in the allowance, clear of the stitching and each other" {
  set_time_limit(120s)
  expect_marks_in_the_allowances(laid_out(chosen(each(90, 180), each(10..=30), 180)))
}

test "notches, letters and names are in the allowance, at any settings" (settings: Settings) {
  set_time_limit(120s)
  expect_marks_in_the_allowances(laid_out_somehow(settings))
}

test "a piece has its name, and each of the ten seams has a letter of its own" {
  words = laid_out(Settings {}).pieces
    .map(placed => labels_of(placed, 15.0).map(label => label.text).join(" "))
  expect words.sorted() == [
    "Back leg, far side K J", "Back leg, near side E D",
    "Front leg, far side J H", "Front leg, near side D C",
    "Hood, far side F", "Hood, near side A",
    "Rump, far side K G", "Rump, near side E B",
    "Shoulders, far side G F H", "Shoulders, near side B A C",
  ]
}
