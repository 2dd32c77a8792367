// The suit in its five parts, with a thread from each stripe to its partner across the seam.
import ../shapes/layout { Layout, PairedSeam, StripedPart, label_place_of, shift_of }
import ../shapes/suit
import ../shapes/vector { xy }
import ./costume
import ./pen { Pen }

const thread_color = "#ffd54a"
const picked_color = "#ff6a1a"

// `apart` is from 0 to 1. The stripes in `picked` are colored, on every part that has them.
pub fn draw(pen: Pen, layout: Layout, apart: F64, picked: [Int]) {
  for striped in layout.parts {
    pen.moved(shift_of(striped.part) * apart + xy(3.0, 6.0), () => {
      pen.inside(striped.edge, () => pen.fill(suit.outline, "rgb(0 0 0 / 0.28)"))
    })
  }

  for striped in layout.parts {
    pen.moved(shift_of(striped.part) * apart, () => draw_part(pen, striped, picked))
  }

  for paired in layout.seams { draw_threads(pen, paired, apart, picked) }
}

fn draw_part(pen: Pen, striped: StripedPart, picked: [Int]) {
  pen.inside(striped.edge, () => pen.inside(suit.outline, () => {
    pen.fill(suit.outline, costume.cloth_color)
    pen.fill_all(striped.prints.map(print => print.band), costume.ink_color)
    for print in striped.prints {
      if picked.has(print.stripe) { pen.fill(print.band, picked_color) }
    }
  }))

  pen.text(striped.part.label, label_place_of(striped.part), 24.0, "#dcebe2")
}

fn draw_threads(pen: Pen, paired: PairedSeam, apart: F64, picked: [Int]) {
  (first, second) = paired.seam.parts
  for pair in paired.pairs {
    ends = [first, second].map(part => pair.place + shift_of(part) * apart)
    color = if picked.has(pair.stripe) { "white" } else { thread_color }
    pen.line(ends, color, 2.0)
    for end in ends { pen.dot(end, 3.6, color) }
  }
}
