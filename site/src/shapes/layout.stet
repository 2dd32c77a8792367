// The five parts, cut out of a coat and laid apart from each other.
import ../rules/coat { Coat }
import ../rules/panels { near_a_seam_is_near_its_panel }
import ./bands { band_around }
import ./curves { is_inside }
import ./pairs { Pair, are_the_pairs, pairs_along }
import ./suit { Part, Seam }
import ./vector { Vector, xy }

// A stripe, as it's printed on one part.
pub data Print { stripe: Int, band: List<Vector> }

// A part with the stripes that reach it. The ten that are cut from cloth are cutting/plan's Pieces.
pub data StripedPart { part: Part, edge: List<Vector>, prints: List<Print> }

pub data PairedSeam { seam: Seam, pairs: List<Pair> }
pub data Layout { parts: List<StripedPart>, seams: List<PairedSeam> }

pub fn Layout.of(coat: Coat) -> Layout {
  claim result.seams.size == suit.seams.size and result.parts.size == Part.all.size
  claim every part: Part { result.parts[Int(part)].is_cut_from(part, coat) }

  // Each seam has a pair for each time that a stripe meets it, and no others.
  claim every at, seam in suit.seams {
    result.seams[at].seam == seam and are_the_pairs(result.seams[at].pairs, seam.stitches, coat)
  }

  // A thread's stripe is printed just once on the part at each of its ends. suit.stet claims
  // that every seam meets the condition.
  claim every at, seam in suit.seams {
    if seam.is_on_both_panels() {
      every pair in result.seams[at].pairs {
        result.parts[Int(seam.parts.0)].has_one_print_of(pair.stripe)
          and result.parts[Int(seam.parts.1)].has_one_print_of(pair.stripe)
      }
    }
  }

  Layout {
    parts: Part.all.map(part => cut_out(part, coat)),
    seams: suit.seams.map(seam => paired_along(seam, coat)),
  }
}

// Each print is the whole of one of the coat's stripes, in its own place.
spec fn StripedPart.is_cut_from(self, part: Part, coat: Coat) -> Bool {
  @part == part and every print in @prints {
    0 <= print.stripe < coat.stripes.size
      and identical(print.band, band_around(coat.stripes[print.stripe].dabs))
  }
}

spec fn StripedPart.has_one_print_of(self, stripe: Int) -> Bool {
  opaque

  @prints.count(print => print.stripe == stripe) == 1
}

fn paired_along(seam: Seam, coat: Coat) -> PairedSeam {
  claim result.seam == seam and are_the_pairs(result.pairs, seam.stitches, coat)
  claim if seam.is_on_both_panels() {
    every pair in result.pairs {
      seam.parts.0.panel().stripes_of(coat).has(pair.stripe)
        and seam.parts.1.panel().stripes_of(coat).has(pair.stripe)
    }
  }

  proof near_a_seam_is_near_its_panel(coat, seam.parts.0.panel(), seam.stitches)

  // The same goes for the far side.
  proof near_a_seam_is_near_its_panel(coat, seam.parts.1.panel(), seam.stitches)
  PairedSeam { seam, pairs: pairs_along(seam.stitches, coat) }
}

fn cut_out(part: Part, coat: Coat) -> StripedPart {
  claim result.is_cut_from(part, coat)
  claim every stripe in part.panel().stripes_of(coat) { result.has_one_print_of(stripe) }

  numbers = part.panel().stripes_of(coat)
  prints = numbers.map(stripe => Print { stripe, band: band_around(coat.stripes[stripe].dabs) })
  StripedPart { part, edge: part.edge(), prints }
}

// How far a part moves when the parts are pulled all the way apart.
pub table shift_of(part: Part) -> Vector {
  :hood      => xy(28.0, -34.0)
  :shoulders => xy(-26.0, -28.0)
  :rump      => xy(-84.0, -28.0)
  :front_leg => xy(-20.0, 30.0)
  :back_leg  => xy(-84.0, 30.0)
}

// Where a part's name goes, before it's moved.
pub table label_place_of(part: Part) -> Vector {
  :hood      => xy(912.0, 140.0)
  :shoulders => xy(530.0, 160.0)
  :rump      => xy(260.0, 228.0)
  :front_leg => xy(758.0, 630.0)
  :back_leg  => xy(362.0, 670.0)
}

// Seam by seam, and along each from one end to the other.
pub fn Layout.pairs_in_order(self) -> List<Pair> {
  @seams.flat_map(paired => paired.pairs.sorted_by(pair => pair.run.first))
}

// The stripe that shows at a place, when the parts are this share of the way apart.
pub fn Layout.stripe_at(self, place: Vector, apart: F64) -> Int? {
  for striped in @parts {
    on_cloth = place - shift_of(striped.part) * apart
    if is_inside(on_cloth, striped.edge) and is_inside(on_cloth, suit.outline) {
      return striped.prints.first_where(print => is_inside(on_cloth, print.band))?.stripe
    }
  }

  none
}
