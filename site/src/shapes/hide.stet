// A coat that's ready to be worn by an animal that moves.
import ../rules/coat { Coat }
import ../rules/stripe { Dab }
import ./bands { band_around }
import ./curves { points }
import ./vector { Vector }

// The far legs are all that shows of the far side.
pub const below_the_hips = points("60,400 760,400 760,800 60,800")

// The legs and the mane are drawn separately, so the bands that reach them are picked out.
pub data Hide {
  bands: List<List<Vector>>,
  leg_bands: List<List<Vector>>,
  mane_bands: List<List<Vector>>,
}

pub fn Hide.of(coat: Coat) -> Hide {
  bands = coat.stripes.map(stripe => band_around(every_other(stripe.dabs)))
  Hide {
    bands,
    leg_bands: bands.filter(band => band.any(is_on_a_leg)),
    mane_bands: bands.filter(band => band.any(is_near_the_mane)),
  }
}

fn is_on_a_leg(point: Vector) -> Bool { point.y > 470.0 and not (350.0 < point.x < 540.0) }

fn is_near_the_mane(point: Vector) -> Bool {
  500.0 < point.x < 860.0 and point.y < min(300.0, 730.0 - point.x * 0.68)
}

// The animals are drawn small and often, so half the detail is plenty.
fn every_other(dabs: [Dab]) -> List<Dab> {
  List.filled_by(dabs.size / 2 + 1, at => dabs[min(at * 2, dabs.size - 1)])
}
