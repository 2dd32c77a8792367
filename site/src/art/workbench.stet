// The suit on the mat, with the keeper's marks over its stripes.
import ../rules/coat { Coat }
import ../shapes/bands { band_around }
import ../stripes/design { Brush, Design, Mark }
import ./costume
import ./pen { Pen }

pub data Marks {
  design: Design,
  brush: Brush?,  // The marks of this brush stand out, and the other areas are faint.
  wet: Mark?,
  doomed: Int?,  // The position of the one that the eraser is over.
  are_shown: Bool,
}

// style.css has the same colors, for the tools.
table rgb_of(brush: Brush) -> Str {
  :direction => "255 106 26"
  :broad     => "43 140 255"
  :fine      => "240 64 160"
  :plain     => "245 200 40"
}

pub fn draw(pen: Pen, coat: Coat, marks: Marks) {
  costume.draw(
    pen,
    () => pen.fill_all(coat.stripes.map(stripe => band_around(stripe.dabs)), costume.ink_color),
  )
  if marks.are_shown { draw_marks(pen, marks) }
  if marks.wet is some(mark) { draw_mark(pen, mark, strength: 0.5) }
  if marks.doomed is some(position) {
    mark = marks.design.marks[position]
    pen.trail(mark.line(), "rgb(225 30 30 / 0.65)", mark.reach() * 2.0)
  }
}

// The painted areas tint the stripes, so they're left out while the keeper draws directions.
fn draw_marks(pen: Pen, marks: Marks) {
  for mark in marks.design.marks {
    if mark.brush == :direction or marks.brush == :direction { continue }
    stands_out = marks.brush is none or marks.brush == mark.brush
    draw_mark(pen, mark, strength: if stands_out { 0.38 } else { 0.14 })
  }

  for mark in marks.design.marks_of(:direction) { draw_mark(pen, mark, strength: 1.0) }
}

fn draw_mark(pen: Pen, mark: Mark, strength: F64) {
  (line, rgb) = (mark.line(), rgb_of(mark.brush))
  if mark.brush == :direction {
    pen.trail(line, "white", 11.0)
    pen.trail(line, "rgb({rgb})", 7.0)
  } else {
    pen.trail(line, "rgb({rgb} / {strength})", mark.reach() * 2.0)
  }
}
