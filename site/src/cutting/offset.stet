// The line that keeps an even distance outside another, with rounded corners.
import ../shapes/vector { Vector }

// In radians. A chord this long strays from its arc by under a five-hundredth of the radius.
const arc_step = 0.12

// `line` is closed, and runs clockwise. It mustn't nearly shut a bay off, and no part does.
pub fn outside_of(line: [Vector], distance: F64) -> List<Vector> {
  pushed = pushed_out(line, distance)

  // The highest point can't be in a loop, so the walk starts and ends there.
  top = pushed.min_by(point => point.y) else return []
  start = pushed.find(top) else panic("it's one of the points")
  without_loops(pushed[start..] + pushed[..=start])
}

// Moves each side out, with an arc round each outer corner. At an inner corner the sides cross.
fn pushed_out(line: [Vector], distance: F64) -> List<Vector> {
  var pushed = List<Vector>()
  for at, corner in line {
    before = (line[(at + line.size - 1) % line.size] - corner).unit().sideways() * distance
    after = (corner - line[(at + 1) % line.size]).unit().sideways() * distance
    turn = before.sideways().dot(after).atan2(before.dot(after))
    pushed.push(corner + before)
    if turn.abs() < 0.0001 { continue }
    steps = (turn / arc_step).ceil().to_int_clamped(1, 100)
    for step in 1..=steps {
      pushed.push(corner + before.turned(turn * F64(step) / F64(steps)))
    }
  }

  pushed
}

// Wherever a later stretch of the path crosses this one, the walk turns onto it.
fn without_loops(path: [Vector]) -> List<Vector> {
  var walked = List<Vector>(), place = path[0], next = 1
  while next < path.size {
    walked.push(place)
    (place, next) = first_crossing(place, path, next) else (path[next], next + 1)
  }

  walked
}

// On the way from `place` to the path's next point. It also gives the point to head for from there.
fn first_crossing(place: Vector, path: [Vector], next: Int) -> (Vector, Int)? {
  span = path[next] - place
  across = span.sideways()
  var first: (Vector, Int)? = none, least_share = 1.0

  // A loop is small, and stopping halfway round keeps the path's end from meeting its start.
  for later in next + 2..min(next + path.size / 2, path.size) {
    (from, to) = (path[later - 1] - place, path[later] - place)
    (from_side, to_side) = (across.dot(from), across.dot(to))
    if (from_side > 0.0) == (to_side > 0.0) { continue }
    crossing = from.toward(to, from_side / (from_side - to_side))
    share = crossing.dot(span) / span.dot(span)
    if 0.0 < share < least_share { (first, least_share) = ((place + crossing, later), share) }
  }

  first
}
