// The suit in pieces, with a thread from each stripe to its partner across the seam.
import ../shapes/layout { Layout, Match, Piece, label_place_of, shift_of }
import ../shapes/suit
import ../shapes/vector { Vector, xy }
import ./costume
import ./pen { Pen }

const thread_color = "#ffd54a"
const picked_color = "#ff6a1a"

// `apart` is from 0 to 1. The stripes in `picked` are colored, on every part that has them.
pub fn draw(pen: Pen, layout: Layout, apart: F64, picked: [Int]) {
  for piece in layout.pieces {
    pen.moved(shift_of(piece.part) * apart + xy(3.0, 6.0), () => {
      pen.inside(piece.edge, () => pen.fill(suit.outline, "rgb(0 0 0 / 0.28)"))
    })
  }

  for piece in layout.pieces {
    pen.moved(shift_of(piece.part) * apart, () => draw_piece(pen, piece, picked))
  }

  for seam_match in layout.matches { draw_threads(pen, seam_match, apart, picked) }
}

fn draw_piece(pen: Pen, piece: Piece, picked: [Int]) {
  pen.inside(piece.edge, () => pen.inside(suit.outline, () => {
    pen.fill(suit.outline, costume.cloth_color)
    pen.fill_all(piece.prints.map(print => print.band), costume.ink_color)
    for print in piece.prints {
      if picked.has(print.stripe) { pen.fill(print.band, picked_color) }
    }
  }))

  pen.text(piece.part.label, label_place_of(piece.part), 24.0, "#dcebe2")
}

fn draw_threads(pen: Pen, seam_match: Match, apart: F64, picked: [Int]) {
  (first, second) = seam_match.seam.parts
  for join in seam_match.joins {
    ends = [first, second].map(part => join.place + shift_of(part) * apart)
    color = if picked.has(join.stripe) { "white" } else { thread_color }
    pen.line(ends, color, 2.0)
    for end in ends { pen.dot(end, 3.6, color) }
  }
}
