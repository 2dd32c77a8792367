// Gives lines to the strips of cloth beside plain marks that are wide enough for stripes, but were
// left with none.
import ../shapes/curves { resampled }
import ../shapes/vector { Vector, xy }
import ./guide { Guide, depth_at, plenty_of_room }
import ./lines { is_open, is_speck, line_from, plain_margin }
import ./sketch { Line, Sketch, step }

// A strip that's this many pixels wide gets stripes.
const narrowest = 40.0

// The corner of the mesh that's nearest to a strip's middle can be 7 pixels off it.
const least_room: F64 = narrowest / 2.0 - 7.0

// Up to 12 pixels each way, and 3 apart.
const nudges = List.filled_by(9 * 9, at => xy(F64(at % 9 - 4), F64(at / 9 - 4)) * 3.0)

// A line has to be this many pixels longer for each pixel that its seed is nudged. It's over 1, so
// a nudge has to gain more than it moves, as where the line can then get over a seam.
const nudge_cost = 1.5

// A line of any length, if the place is in a bare strip. It starts as near to the place as it can,
// unless it would be much longer from a little way off. One that would span the narrowest strip is
// long enough.
pub fn strip_line_near(sketch: Sketch, guide: Guide, place: Vector) -> Line? {
  if not is_bare_at(sketch, guide, place) { return none }
  candidates = seeds_around(place)
    .filter(seed => is_open(sketch, guide, seed, plain_margin + step))
    .filter_map(seed => line_from(sketch, guide, seed))
  best = try candidates.max_by(
    line => min(line.length(), narrowest) - nudge_cost * line.start().distance_to(place)
  )
  Line { ..best, is_stub: is_speck(best, guide) }
}

// A stripe that's on the far side of a plain mark does nothing for the cloth here.
fn is_bare_at(sketch: Sketch, guide: Guide, place: Vector) -> Bool {
  if not (least_room <= guide.room_at(place) < plenty_of_room) or depth_at(place) < least_room {
    return false
  }

  spacing = guide.spacing(place)
  sketch.near(place, spacing).all(bead => {
    bead.place.distance_to(place) > spacing
      or resampled([place, bead.place], step).any(between => guide.room_at(between) < 0.0)
  })
}

// A seam, or a stripe beyond a plain mark, can leave only a little of a strip to start from.
fn seeds_around(place: Vector) -> List<Vector> { nudges.map(nudge => (place + nudge).snapped()) }
