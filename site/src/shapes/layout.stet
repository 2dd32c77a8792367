// The five parts, cut out of a coat and laid apart from each other.
import ../rules/coat { Coat }
import ../rules/panels { near_a_seam_is_near_its_panel }
import ./bands { band_around }
import ./curves { is_inside }
import ./joins { Join, are_the_joins, joins_along }
import ./suit { Part, Seam }
import ./vector { Vector, xy }

// A stripe, as it's printed on one part.
pub data Print { stripe: Int, band: List<Vector> }

pub data Piece { part: Part, edge: List<Vector>, prints: List<Print> }
pub data Match { seam: Seam, joins: List<Join> }
pub data Layout { pieces: List<Piece>, matches: List<Match> }

pub fn Layout.of(coat: Coat) -> Layout {
  claim result.matches.size == suit.seams.size and result.pieces.size == Part.all.size
  claim every part: Part { result.pieces[Int(part)].is_cut_from(part, coat) }

  // Each seam has a thread for each time that a stripe meets it, and no others.
  claim every at, seam in suit.seams {
    result.matches[at].seam == seam and are_the_joins(result.matches[at].joins, seam.stitches, coat)
  }

  // A thread's stripe is printed just once on the piece at each of its ends. suit.stet claims
  // that every seam meets the condition.
  claim every at, seam in suit.seams {
    if seam.is_on_both_panels() {
      every join in result.matches[at].joins {
        result.pieces[Int(seam.parts.0)].has_one_print_of(join.stripe)
          and result.pieces[Int(seam.parts.1)].has_one_print_of(join.stripe)
      }
    }
  }

  Layout {
    pieces: Part.all.map(part => cut_out(part, coat)),
    matches: suit.seams.map(seam => match_along(seam, coat)),
  }
}

// Each print is the whole of one of the coat's stripes, in its own place.
spec fn Piece.is_cut_from(self, part: Part, coat: Coat) -> Bool {
  @part == part and every print in @prints {
    0 <= print.stripe < coat.stripes.size
      and identical(print.band, band_around(coat.stripes[print.stripe].dabs))
  }
}

spec fn Piece.has_one_print_of(self, stripe: Int) -> Bool {
  opaque

  @prints.count(print => print.stripe == stripe) == 1
}

fn match_along(seam: Seam, coat: Coat) -> Match {
  claim result.seam == seam and are_the_joins(result.joins, seam.stitches, coat)
  claim if seam.is_on_both_panels() {
    every join in result.joins {
      seam.parts.0.panel().stripes_of(coat).has(join.stripe)
        and seam.parts.1.panel().stripes_of(coat).has(join.stripe)
    }
  }

  proof near_a_seam_is_near_its_panel(coat, seam.parts.0.panel(), seam.stitches)

  // The same goes for the far side.
  proof near_a_seam_is_near_its_panel(coat, seam.parts.1.panel(), seam.stitches)
  Match { seam, joins: joins_along(seam.stitches, coat) }
}

fn cut_out(part: Part, coat: Coat) -> Piece {
  claim result.is_cut_from(part, coat)
  claim every stripe in part.panel().stripes_of(coat) { result.has_one_print_of(stripe) }

  numbers = part.panel().stripes_of(coat)
  prints = numbers.map(stripe => Print { stripe, band: band_around(coat.stripes[stripe].dabs) })
  Piece { part, edge: part.edge(), prints }
}

// How far a part moves when the parts are pulled all the way apart.
pub table shift_of(part: Part) -> Vector {
  :hood      => xy(28.0, -34.0)
  :shoulders => xy(-26.0, -28.0)
  :rump      => xy(-84.0, -28.0)
  :front_leg => xy(-20.0, 30.0)
  :back_leg  => xy(-84.0, 30.0)
}

// Where a part's name goes, before it's moved.
pub table label_place_of(part: Part) -> Vector {
  :hood      => xy(912.0, 140.0)
  :shoulders => xy(530.0, 160.0)
  :rump      => xy(260.0, 228.0)
  :front_leg => xy(758.0, 630.0)
  :back_leg  => xy(362.0, 670.0)
}

// Seam by seam, and along each from one end to the other.
pub fn Layout.joins_in_order(self) -> List<Join> {
  @matches.flat_map(seam_match => seam_match.joins.sorted_by(join => join.run.first))
}

// The stripe that shows at a place, when the parts are this share of the way apart.
pub fn Layout.stripe_at(self, place: Vector, apart: F64) -> Int? {
  for piece in @pieces {
    on_cloth = place - shift_of(piece.part) * apart
    if is_inside(on_cloth, piece.edge) and is_inside(on_cloth, suit.outline) {
      return piece.prints.first_where(print => is_inside(on_cloth, print.band))?.stripe
    }
  }

  none
}
