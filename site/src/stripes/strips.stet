// Finds the strips of cloth beside plain marks that are wide enough for stripes, but have none.
import ../shapes/curves { resampled }
import ../shapes/vector { Vector, xy }
import ./guide { Guide, depth_at, plenty_of_room }
import ./sketch { Sketch, step }

// A strip that's this many pixels wide gets stripes.
pub const narrowest = 40.0

// The corner of the mesh that's nearest to a strip's middle can be 7 pixels off it.
const least_room: F64 = narrowest / 2.0 - 7.0

// Up to 12 pixels each way, and 3 apart.
const nudges = List.filled_by(9 * 9, at => xy(F64(at % 9 - 4), F64(at / 9 - 4)) * 3.0)

// A stripe that's on the far side of a plain mark does nothing for the cloth here.
pub fn is_bare_at(place: Vector, sketch: Sketch, guide: Guide) -> Bool {
  if not (least_room <= guide.room_at(place) < plenty_of_room) or depth_at(place) < least_room {
    return false
  }

  spacing = guide.spacing(place)
  sketch.near(place, spacing).all(bead => {
    bead.place.distance_to(place) > spacing
      or resampled([place, bead.place], step).any(between => guide.room_at(between) < 0.0)
  })
}

// A seam, or a stripe beyond a plain mark, can leave only a little of a strip to start from.
pub fn seeds_around(place: Vector) -> List<Vector> {
  nudges.map(nudge => (place + nudge).snapped())
}
