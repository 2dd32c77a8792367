import ../stripes/design { Style, mark }

fn ruled(line: Str, spacing: design.BaseSpacing = 20) -> Design {
  Design { marks: [mark(:direction, line)], style: Style { spacing, waviness: 0 } }
}

fn likeness(a: Design, b: Design) -> Percent { Look.of(a).likeness_to(Look.of(b)) }

const upright = "400,300 400,500"

test "likeness falls with the angle between the stripes, and with their spacing" {
  expect likeness(ruled(upright), ruled("400,500 400,300")) == 100
  expect likeness(ruled(upright), ruled("400,300 500,473")) == 50  // They're 30 degrees apart.
  expect likeness(ruled(upright), ruled("300,400 500,400")) == 0
  expect likeness(ruled(upright), ruled(upright, spacing: 40)) == 50
  expect likeness(ruled(upright, spacing: 25), ruled(upright)) == 80
}

test "a plain area counts against a zebra that's striped there, and a blank suit is like nobody" {
  var patched = ruled(upright)
  patched.marks.push(mark(:plain, "200,400 600,400", radius: 56))
  expect 70 < likeness(patched, ruled(upright)) < 90
  expect likeness(patched, patched) == 100
  expect likeness(Design {}, patched) == 0 and likeness(Design {}, Design {}) == 0
}

expect remark_on(enough_to_fool) == "Wait for me!"
expect remark_on(enough_to_fool - 1) == "Hmm. Nice boots."
