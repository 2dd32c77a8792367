// The zoo's paddock, early in the morning. Layers that are farther off slide by more slowly.
import ../shapes/curves { curve, points }
import ../shapes/vector { Vector, xy }
import ./pen { Pen }

pub const height = 640.0
const horizon = 318.0
const path_top = 540.0

// The part of the paddock that shows.
pub data Camera { left: F64, width: F64 }

// Calls `draw` for each of a row of things that shows, with its number and its place on the screen.
// `nearness` is 1 for the ground that the animals are on.
fn Camera.repeat(self, nearness: F64, gap: F64, draw: fn(Int, F64)) {
  left = @left * nearness
  first = (left / gap).floor().to_int_clamped() - 1
  for number in first..first + (@width / gap).to_int_clamped() + 4 {
    draw(number, F64(number) * gap - left)
  }
}

// A number from 0 to 1 that looks random, and is the same in every frame.
fn scatter(number: Int) -> F64 { ((F64(number) * 12.9898).sin() * 43758.5453).floor_mod(1.0) }

pub fn draw_background(pen: Pen, camera: Camera) {
  pen.wash(camera.width, 0.0, horizon + 1.0, ["#7fb2c9", "#cfdccd", "#fbdca2"])
  sun = xy(camera.width * 0.84, 150.0)
  pen.glow(sun, xy(300.0, 240.0), "255 240 190", 0.7)
  pen.dot(sun, 42.0, "#fff8df")
  camera.repeat(0.04, 520.0, (number, x) => {
    pen.glow(xy(x, 50.0 + 90.0 * scatter(number)), xy(210.0, 22.0), "255 255 255", 0.65)
  })

  draw_hills(pen, camera, nearness: 0.08, rise: 74.0, color: "#a9b7ab")
  draw_hills(pen, camera, nearness: 0.18, rise: 36.0, color: "#94a47c")
  pen.wash(camera.width, horizon, path_top, ["#d3bd72", "#bfa957", "#9a9443"])
  camera.repeat(
    0.28,
    330.0,
    (number, x) => draw_acacia(pen, number, xy(x, horizon + 5.0), 0.3, "#7d8d62"),
  )
  camera.repeat(
    0.5,
    830.0,
    (number, x) => draw_acacia(pen, number, xy(x, horizon + 38.0), 0.95, "#4d6338"),
  )
  for (nearness, y, size) in [
    (0.62, 362.0, 0.5), (0.8, 398.0, 0.7), (1.0, 446.0, 0.9), (1.0, 500.0, 1.1),
  ] {
    draw_grass(pen, camera, nearness, y, size)
  }
}

fn draw_hills(pen: Pen, camera: Camera, nearness: F64, rise: F64, color: Str) {
  var skyline: List<Vector> = [xy(-40.0, horizon + 1.0)]
  camera.repeat(nearness, 24.0, (number, x) => {
    along = F64(number) + rise
    wave = 0.6 + 0.3 * (along * 0.13).sin() + 0.16 * (along * 0.31).sin()
    skyline.push(xy(x, horizon - rise * wave))
  })

  pen.fill(skyline + [xy(camera.width + 80.0, horizon + 1.0)], color)
}

const boughs: List<List<Vector>> = [
  curve("0,0 4,-60 -20,-120 -80,-170"),
  curve("3,-50 24,-110 84,-166"),
  curve("-10,-100 0,-150 10,-190"),
]

const canopy = curve(
  "-160,-164 -120,-192 -64,-200 -20,-220 50,-218 96,-198 146,-188 168,-162 90,-158 20,-172 -60,-158 -160,-164"
)

fn draw_acacia(pen: Pen, number: Int, foot: Vector, size: F64, color: Str) {
  scale = size * (0.75 + 0.4 * scatter(number + 7))
  facing = if number.floor_mod(2) == 0 { 1.0 } else { -1.0 }
  pen.moved(foot + xy(160.0 * scatter(number), 0.0), scale: xy(scale * facing, scale), draw: () => {
    pen.glow(xy(0.0, 2.0), xy(150.0, 12.0), "70 70 20", 0.3)
    pen.lines(boughs, color, 9.0)
    pen.fill(canopy, color)
  })
}

fn draw_grass(pen: Pen, camera: Camera, nearness: F64, y: F64, size: F64) {
  var blades = List<List<Vector>>()
  camera.repeat(nearness, 110.0 * size, (number, x) => {
    luck = scatter(number + y.to_int_clamped())
    root = xy(x + 80.0 * luck, y + 30.0 * size * scatter(number * 3))
    for lean in [-8.0, -2.0, 4.0, 9.0] {
      blades.push([
        root + xy(lean * 0.4, 0.0),
        root + xy(lean, lean.abs() - 18.0 - 8.0 * luck) * size,
      ])
    }
  })

  pen.lines(blades, "rgb(104 102 38 / 0.55)", 1.8 * size)
}

// The rope that the zebras stay behind, the path that the keeper takes, and the sign at its end.
pub fn draw_path(pen: Pen, camera: Camera, end: F64) {
  pen.wash(camera.width, path_top, height, ["#c79f6b", "#e0bd8a"])
  camera.repeat(1.0, 57.0, (number, x) => {
    pen.dot(
      xy(x, path_top + 12.0 + 84.0 * scatter(number)),
      1.0 + 2.0 * scatter(number + 3),
      "#b58f5f",
    )
  })

  camera.repeat(1.0, 240.0, (_, x) => pen.moved(xy(x, path_top), () => {
    pen.line(rope, "#f0e2bd", 4.0)
    pen.line(post, "#6d4c2d", 11.0)
  }))

  pen.moved(xy(end + 330.0 - camera.left, path_top), () => draw_sign(pen))
}

const rope = curve("0,-38 60,-24 120,-19 180,-24 240,-38")
const post = points("0,2 0,-46")

fn draw_sign(pen: Pen) {
  for x in [-60.0, 60.0] { pen.line([xy(x, 4.0), xy(x, -100.0)], "#6d4c2d", 9.0) }
  board = points("-98,-142 98,-146 100,-62 -96,-58 -98,-142")
  pen.fill(board, "#f8d44c")
  pen.line(board, "#4a3418", 4.0)
  pen.text("Escape drill", xy(0.0, -117.0), 30.0, "#33240f")
  pen.text("Please act surprised", xy(0.0, -83.0), 20.0, "#33240f")
}
