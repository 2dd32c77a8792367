import ../helpers/designs { mark, ruled }

fn likeness(a: Design, b: Design) -> Percent { Look.of(a).likeness_to(Look.of(b)) }

const upright_line = "400,300 400,500"

fn fine(line: Str) -> Design { ruled(line, spacing: 20) }

test "likeness falls with the angle between the stripes, and with their spacing" {
  expect likeness(fine(upright_line), fine("400,500 400,300")) == 100
  expect likeness(fine(upright_line), fine("400,300 500,473")) == 50  // They're 30 degrees apart.
  expect likeness(fine(upright_line), fine("300,400 500,400")) == 0
  expect likeness(fine(upright_line), ruled(upright_line, spacing: 40)) == 50
  expect likeness(ruled(upright_line, spacing: 25), fine(upright_line)) == 80
}

test "a plain area counts against a zebra that's striped there, and a blank suit is like nobody" {
  var patched = fine(upright_line)
  patched.marks.push(mark(:plain, "200,400 600,400", radius: 56))
  expect 70 < likeness(patched, fine(upright_line)) < 90
  expect likeness(patched, patched) == 100
  expect likeness(Design {}, patched) == 0 and likeness(Design {}, Design {}) == 0
}

expect remark_on(enough_to_fool) == "Wait for me!"
expect remark_on(enough_to_fool - 1) == "Hmm. Nice boots."
