// The five parts, cut out of a coat and laid apart from each other.
import ../rules/coat { Coat }
import ./bands { band_around }
import ./curves { is_inside }
import ./joins { Join, joins_along }
import ./suit { Part, Seam }
import ./vector { Vector, xy }

// A stripe, as it's printed on one part.
pub data Print { stripe: Int, band: List<Vector> }

pub data Piece { part: Part, edge: List<Vector>, prints: List<Print> }
pub data Match { seam: Seam, joins: List<Join> }
pub data Layout { pieces: List<Piece>, matches: List<Match> }

pub fn Layout.of(coat: Coat) -> Layout {
  Layout {
    pieces: Part.all.map(part => cut_out(part, coat)),
    matches: suit.seams.map(seam => Match { seam, joins: joins_along(seam.stitches, coat) }),
  }
}

fn cut_out(part: Part, coat: Coat) -> Piece {
  numbers = part.panel().stripes_of(coat)
  prints = numbers.map(stripe => Print { stripe, band: band_around(coat.stripes[stripe].dabs) })
  Piece { part, edge: part.edge(), prints }
}

// How far a part moves when the parts are pulled all the way apart.
pub table shift_of(part: Part) -> Vector {
  :hood      => xy(28.0, -34.0)
  :shoulders => xy(-26.0, -28.0)
  :rump      => xy(-84.0, -28.0)
  :front_leg => xy(-20.0, 30.0)
  :back_leg  => xy(-84.0, 30.0)
}

// Where a part's name goes, before it's moved.
pub table label_place_of(part: Part) -> Vector {
  :hood      => xy(912.0, 140.0)
  :shoulders => xy(530.0, 160.0)
  :rump      => xy(260.0, 228.0)
  :front_leg => xy(758.0, 630.0)
  :back_leg  => xy(362.0, 670.0)
}

// The stripe that shows at a place, when the parts are this share of the way apart.
pub fn Layout.stripe_at(self, place: Vector, apart: F64) -> Int? {
  for piece in @pieces {
    on_cloth = place - shift_of(piece.part) * apart
    if is_inside(on_cloth, piece.edge) and is_inside(on_cloth, suit.outline) {
      return piece.prints.first_where(print => is_inside(on_cloth, print.band))?.stripe
    }
  }

  none
}
