// The suit on the mat, with the keeper's marks over its stripes.
import ../rules/coat { Coat }
import ../shapes/bands { bands_of, growing_bands }
import ../shapes/curves { is_inside }
import ../shapes/suit
import ../shapes/vector { Vector, tenths, xy }
import ../stripes/design { Brush, Design, Mark }
import ../stripes/flow { headings_at }
import ./costume
import ./pen { Pen }

pub data Marks {
  design: Design,
  brush: Brush?,  // The marks of this brush stand out, and the other areas are faint.
  wet: Mark?,
  doomed: Int?,  // The position of the one that the eraser is over.
  are_shown: Bool,
  shows_starts: Bool,
}

const start_color = "#2fd06b"

// style.css has the same colors, for the tools.
table rgb_of(brush: Brush) -> Str {
  :direction => "255 106 26"
  :broad     => "43 140 255"
  :fine      => "240 64 160"
  :plain     => "245 200 40"
}

const needle_places = List
  .filled_by(40 * 32, at => xy(F64(at % 40 * 25 + at / 40 % 2 * 12), F64(at / 40 * 25)))
  .filter(place => is_inside(place, suit.outline))

// `growth` is how far the stripes have grown, from 0 to 1.
pub fn draw(pen: Pen, coat: Coat, growth: F64, marks: Marks) {
  costume.draw(pen, () => {
    if marks.wet is some(wet) and wet.brush == :direction and wet.spots.size > 1 {
      pen.fill_all(bands_of(coat), "rgb(0 0 0 / 0.1)")
      draw_needles(pen, marks.design.marks_of(:direction) + [wet])
    } else {
      pen.fill_all(growing_bands(coat, growth), costume.ink_color)
    }
  })

  if marks.shows_starts { draw_starts(pen, coat) }
  if marks.are_shown { draw_marks(pen, marks) }
  if marks.wet is some(mark) { draw_mark(pen, mark, strength: 0.5) }
  if marks.doomed is some(position) {
    mark = marks.design.marks[position]
    pen.trail(mark.line(), "rgb(225 30 30 / 0.65)", mark.reach() * 2.0)
  }
}

// Like iron filings, these show how the directions blend while one is being drawn.
fn draw_needles(pen: Pen, directions: [Mark]) {
  headings = headings_at(needle_places, directions)
  var needles = List<List<Vector>>()
  for at, middle in needle_places {
    needles.push([middle - headings[at] * 9.0, middle + headings[at] * 9.0])
  }

  pen.lines(needles, costume.ink_color, 3.0)
}

// Each ring is the local spacing, and no earlier stripe was inside it when this one started.
fn draw_starts(pen: Pen, coat: Coat) {
  for stripe in coat.stripes {
    start = Vector.of(stripe.start())
    pen.ring(start, F64(coat.cloth.spacing.at(stripe.start())) / tenths, start_color, 2.0)
    pen.dot(start, 4.5, start_color)
  }
}

// The painted areas tint the stripes, so they're left out while the keeper draws directions.
fn draw_marks(pen: Pen, marks: Marks) {
  for mark in marks.design.marks {
    if mark.brush == :direction or marks.brush == :direction { continue }
    stands_out = marks.brush is none or marks.brush == mark.brush
    draw_mark(pen, mark, strength: if stands_out { 0.38 } else { 0.14 })
  }

  for mark in marks.design.marks_of(:direction) { draw_mark(pen, mark, strength: 1.0) }
}

fn draw_mark(pen: Pen, mark: Mark, strength: F64) {
  (line, rgb) = (mark.line(), rgb_of(mark.brush))
  if mark.brush == :direction {
    pen.trail(line, "white", 11.0)
    pen.trail(line, "rgb({rgb})", 7.0)
  } else {
    pen.trail(line, "rgb({rgb} / {strength})", mark.reach() * 2.0)
  }
}
