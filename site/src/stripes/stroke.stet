// A mark that's being made, and which of the pointer's places it keeps.
import ../shapes/vector { Vector, height, width, xy }
import ./design { Brush, BrushRadius, Mark, Spot }

// Leaving out smaller moves steadies the line.
const shortest_move = 7.0

pub type Stroke {
  pub readonly mark: Mark,
  pointer: Vector,
  detour: List<Vector> = [],  // Where a direction's pointer has been since it left the mat.
}

pub fn Stroke.new(brush: Brush, radius: BrushRadius, start: Vector) -> Stroke {
  Stroke { mark: Mark { brush, radius, spots: [Spot.near(start)] }, pointer: start }
}

// Off the mat, a mark follows the edge. That would move a direction's middle, so a direction stops
// where it leaves, and only goes round by the edge if the pointer comes back.
pub fn Stroke.move_to(edit self, place: Vector) {
  from = replace(edit @pointer, place)
  if @mark.brush == :direction and place != on_the_mat(place) {
    if @detour.is_empty() { @extend_to(way_out(on_the_mat(from), place)) }
    @detour.push(place)
  } else {
    for passed in replace(edit @detour, []) + [place] { @extend_to(on_the_mat(passed)) }
  }
}

fn Stroke.extend_to(edit self, place: Vector) {
  last = @mark.spots[@mark.spots.size - 1]
  if last.place().distance_to(place) >= shortest_move { @mark.spots.push(Spot.near(place)) }
}

fn on_the_mat(place: Vector) -> Vector { xy(place.x.clamp(0.0, width), place.y.clamp(0.0, height)) }

// Where a straight move from the mat crosses its edge.
fn way_out(from: Vector, to: Vector) -> Vector {
  edge = on_the_mat(to)
  across = if edge.x == to.x { 1.0 } else { (edge.x - from.x) / (to.x - from.x) }
  down = if edge.y == to.y { 1.0 } else { (edge.y - from.y) / (to.y - from.y) }
  from.toward(to, min(across, down)).snapped()
}
