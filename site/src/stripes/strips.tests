import ./design { Design, Style, mark }
import ./grow {
  coat_for, crossings, expect_drawing_keeps_the_rules, fingerprint_of_middles, on_each_line,
}

fn between_marks(spacing: design.BaseSpacing, upper: Int, lower: Int) -> Design {
  plain = [upper, lower].map(y => mark(:plain, "100,{y} 800,{y}", radius: 40))
  marks = [mark(:direction, "400,300 400,400 400,500")] + plain
  Design { marks, style: Style { spacing, seed: 36 } }
}

// The fingerprints are of all the stripes that these had while their strips were bare.
test "a strip between two plain marks gets stripes, and the others stay where they were" {
  (drawn, fewest, earlier, known) = each(
    (between_marks(48, 330, 475), 7, 21, "8e1c4cd2931a"),
    (between_marks(27, 342, 462), 12, 46, "a94a39408bb6"),
  )
  design = each(drawn, on_each_line(drawn))
  coat = coat_for(design)
  expect fingerprint_of_middles(coat.stripes[..earlier]) == known
  expect crossings(coat, 402.0, 150.0, 680.0).size >= fewest
  expect_drawing_keeps_the_rules(design)
}
