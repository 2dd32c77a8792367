// One moment of the drill.
import ../drill/course { Course, Runner }
import ../drill/lineup { Lineup }
import ../shapes/hide { Hide }
import ../shapes/pose
import ../shapes/vector { Vector, mix, ramp, xy }
import ./costume
import ./paddock { Camera }
import ./pen { Pen }
import ./zebra

// Where an animal's drawing touches the ground.
const feet = xy(480.0, 764.0)

// How far the legs carry an animal for each radian of its stride.
const stride = 31.0

// Where an animal stands on the screen, and its size. A negative x makes it face left.
data Footing { place: Vector, scale: Vector }

pub fn draw(pen: Pen, width: F64, lineup: Lineup, seconds: F64) {
  course = lineup.course()
  keeper = course.keeper_at(seconds)
  camera = camera_on(keeper, width, seconds / course.seconds())
  footings =
    List.filled_by(lineup.watchers.size, position => footing_of(course, position, seconds, camera))

  paddock.draw_background(pen, camera)
  for position in List.filled_by(footings.size, at => at).sorted_by(at => footings[at].place.y) {
    if not (-260.0 < footings[position].place.x < width + 260.0) { continue }
    runner = course.zebra_at(position, seconds)
    draw_zebra(
      pen,
      footings[position],
      lineup.watchers[position].hide,
      runner,
      keeper,
      seconds + F64(position) * 2.3,
    )
  }

  paddock.draw_path(pen, camera, end: course.length())
  stance = pose.keeper_trotting(keeper.traveled / (stride * 0.85), keeper.effort)
  footing = Footing { place: xy(keeper.x - camera.left, 620.0), scale: xy(0.4, 0.4) }
  stand(pen, footing, stance.lift, () => costume.draw_worn(pen, lineup.costume, stance))

  if course.speaker_at(seconds) is some(speaker) {
    draw_bubble(pen, footings[speaker], lineup.watchers[speaker].remark(), width)
  }
}

// The keeper drifts across the picture, which leaves room for whoever follows.
fn camera_on(keeper: Runner, width: F64, progress: F64) -> Camera {
  (first_place, last_place) = (width * 0.3, max(width - 480.0, width * 0.7))
  Camera { left: keeper.x - mix(first_place, last_place, ramp(progress, 0.15, 1.0)), width }
}

// Each follower has a lane of its own, in front of the zebras that stay put.
fn footing_of(course: Course, position: Int, seconds: F64, camera: Camera) -> Footing {
  x = course.zebra_at(position, seconds).x - camera.left
  if not course.are_fooled[position] {
    return Footing { place: xy(x, 416.0), scale: xy(-0.36, 0.36) }
  }

  lane = F64(course.followers_before(position))
  Footing { place: xy(x, 502.0 - 14.0 * lane), scale: xy(1.0, 1.0) * (0.42 - 0.009 * lane) }
}

fn draw_zebra(
  pen: Pen,
  footing: Footing,
  hide: Hide,
  runner: Runner,
  keeper: Runner,
  seconds: F64,
) {
  alertness = ramp(runner.x - keeper.x, 560.0, 300.0)
  nod = 0.3 - 0.32 * alertness + 0.03 * (seconds * 1.4).sin() + 0.12 * runner.effort
  stance = pose.trotting(runner.traveled / stride, runner.effort, nod)
  swish = 0.1 * (seconds * 2.6).sin() + 0.3 * runner.effort
  stand(pen, footing, stance.lift, () => zebra.draw(pen, hide, stance, swish: swish))
}

fn stand(pen: Pen, footing: Footing, lift: F64, draw_animal: fn()) {
  Footing { place, scale } = footing
  pen.glow(place - xy(50.0 * scale.x, 2.0), xy(430.0, 40.0) * scale.y, "50 36 10", 0.5)
  corner = place - xy(feet.x * scale.x, (feet.y + lift) * scale.y)
  pen.moved(corner, draw_animal, scale: scale)
}

fn draw_bubble(pen: Pen, footing: Footing, words: Str, width: F64) {
  speaker = footing.place + xy(340.0 * footing.scale.x, -725.0 * footing.scale.y)
  half = 6.2 * F64(words.char_count())
  middle = xy(speaker.x.clamp(half + 34.0, max(width - half - 34.0, half + 34.0)), speaker.y - 48.0)
  pen.line([middle - xy(half, 0.0), middle + xy(half, 0.0)], "white", 54.0)
  base = speaker.x.clamp(middle.x - half, middle.x + half)
  pen.fill(
    [xy(base - 14.0, middle.y + 20.0), xy(base + 14.0, middle.y + 20.0), xy(base, speaker.y)],
    "white",
  )
  pen.text(words, middle, 28.0, costume.ink_color)
}
