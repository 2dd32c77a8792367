// A mark that's being made, and which of the pointer's places it keeps.
import ../shapes/vector { Vector }
import ./design { Brush, BrushRadius, Mark, Spot }

// Leaving out smaller moves steadies the line.
const shortest_move = 7.0

pub type Stroke { pub readonly mark: Mark }

pub fn Stroke.new(brush: Brush, radius: BrushRadius, start: Vector) -> Stroke {
  Stroke { mark: Mark { brush, radius, spots: [Spot.near(start)] } }
}

pub fn Stroke.move_to(edit self, place: Vector) {
  if @tip().distance_to(place) >= shortest_move { @mark.spots.push(Spot.near(place)) }
}

fn Stroke.tip(self) -> Vector { @mark.line().last() else panic("a stroke has its start") }
