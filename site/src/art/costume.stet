// The suit, with the keeper inside. The keeper's own legs are the front ones, and the back ones are
// stuffed, and ride on a roller skate.
import ../shapes/curves { curve, points, resampled }
import ../shapes/hide { Hide, below_the_hips }
import ../shapes/pose { Stance }
import ../shapes/suit { face_center }
import ../shapes/vector { Vector, xy }
import ./pen { Pen }

pub const cloth_color = "#f7f2e6"
pub const ink_color = "#1b1917"
const hem_color = "#3a342c"
const thread_color = "#17a398"
const shadow = "70 52 28"

pub const face_radius = 47.0

const mane_roots = resampled(curve("540,246 580,198 644,138 718,96 796,80"), 9.0)
const near_ear = curve("782,112 782,112 756,72 754,30 766,12 766,12 796,36 812,72 812,104 812,104")
const ear_lining = curve("792,96 792,96 772,66 769,36 769,36 792,58 801,94 801,94")
const far_ear = curve("812,100 812,100 818,56 846,36 876,48 876,48 852,62 838,112 838,112")
const muzzle = curve("950,236 908,254 884,298 880,366 880,366 990,366 990,366 990,236 990,236")
const smile = curve("950,318 928,326 906,318")
const tail = curve("134,310 100,332 84,390 78,460 66,510")

const tassel = curve(
  "66,498 66,498 84,530 78,586 78,586 66,566 56,594 56,594 48,562 34,578 34,578 42,526 66,498"
)

const boot =
  curve("590,700 590,700 648,700 648,700 652,730 686,738 698,756 696,764 696,764 588,764 588,764")

const skate =
  curve("190,700 190,700 256,700 256,700 262,724 288,730 292,744 292,744 186,744 186,744")

const creases: List<List<Vector>> = [
  curve("562,640 590,650 620,644"),
  curve("678,664 650,676 616,672"),
  curve("568,696 604,706 640,700"),
  curve("548,566 556,530 580,500"),
  curve("338,548 346,510 338,472"),
  curve("158,622 192,636 226,630"),
  curve("278,660 248,672 214,668"),
  curve("170,698 210,708 250,702"),
  curve("792,318 790,282 772,250"),
  curve("380,552 430,566 490,556"),
]

// Draws the whole costume. `draw_cloth` adds whatever is on the cloth, which is trimmed to fit.
pub fn draw(pen: Pen, draw_cloth: fn()) {
  draw_trimmings(pen)
  draw_boot(pen)
  draw_skate(pen)
  pen.fill(suit.outline, cloth_color)
  pen.inside(suit.outline, () => {
    draw_cloth()
    pen.fill(muzzle, "#45403c")
    draw_folds(pen)
    for seam in suit.seams { draw_stitching(pen, seam) }
  })

  pen.line(suit.outline, hem_color, 2.5)
  draw_features(pen)
  draw_keeper(pen)
}

// The costume on the move, with its far legs too.
pub fn draw_worn(pen: Pen, hide: Hide, stance: Stance) {
  far = pen.posed(stance.far)
  far.inside(below_the_hips, () => {
    draw_boot(far)
    draw_skate(far)
    far.fill(suit.outline, "#b5ab98")
    far.inside(suit.outline, () => far.fill_all(hide.leg_bands, ink_color))
    far.line(suit.outline, hem_color, 2.5)
  })

  near = pen.posed(stance.near)
  draw(near, () => near.fill_all(hide.bands, ink_color))
}

fn draw_trimmings(pen: Pen) {
  pen.line(tail, hem_color, 17.0)
  pen.line(tail, cloth_color, 12.0)
  pen.fill(tassel, ink_color)
  pen.fill(far_ear, "#cfc7b6")
  pen.line(far_ear, hem_color, 2.5)
  for at, root in mane_roots {
    tuft = xy(-16.0, -26.0 - 5.0 * (F64(at) * 2.3).sin()).turned(0.22 * (F64(at) * 1.3).cos())
    pen.line([root, root + tuft], if at / 3 % 2 == 0 { ink_color } else { "#e9e1cf" }, 9.0)
  }
}

fn draw_boot(pen: Pen) {
  pen.fill(boot, "#e8b227")
  pen.line(boot, hem_color, 2.5)
  pen.line(points("590,762 695,762"), "#5d4713", 7.0)
}

fn draw_skate(pen: Pen) {
  pen.fill(skate, "#c8452f")
  pen.line(skate, hem_color, 2.5)
  for x in [206.0, 270.0] {
    pen.dot(xy(x, 753.0), 13.0, hem_color)
    pen.dot(xy(x, 753.0), 10.0, "#f0d9a0")
    pen.dot(xy(x, 753.0), 3.0, hem_color)
  }
}

fn draw_folds(pen: Pen) {
  pen.glow(xy(440.0, 600.0), xy(200.0, 100.0), shadow, 0.34)
  pen.glow(xy(790.0, 340.0), xy(90.0, 60.0), shadow, 0.25)
  pen.glow(xy(360.0, 320.0), xy(280.0, 80.0), "255 255 255", 0.14)
  for width in [46.0, 28.0, 12.0] { pen.line(suit.outline, "rgb({shadow} / 0.06)", width) }
  pen.lines(creases, "rgb({shadow} / 0.09)", 12.0)
  pen.lines(creases, "rgb({shadow} / 0.3)", 2.0)
}

pub fn draw_stitching(pen: Pen, seam: suit.Seam) {
  pen.dashes(seam.stitches.map(Vector.of), thread_color, 2.0, dash: 5.0)
}

fn draw_features(pen: Pen) {
  pen.fill(near_ear, cloth_color)
  pen.fill(ear_lining, "#e2a79b")
  pen.line(near_ear, hem_color, 2.5)
  pen.line(smile, ink_color, 3.5)
  pen.dot(xy(932.0, 282.0), 7.0, ink_color)
  pen.dot(xy(836.0, 182.0), 23.0, hem_color)
  pen.dot(xy(836.0, 182.0), 20.5, "white")
  pen.dot(xy(841.0, 189.0), 10.0, ink_color)
}

const fringe = curve(
  "640,290 640,290 650,250 700,240 738,274 738,274 712,268 690,276 690,276 684,266 660,276 640,290"
)

fn draw_keeper(pen: Pen) {
  pen.dot(face_center, face_radius, "#e6dcc6")
  pen.ring(face_center, face_radius, hem_color, 2.5)
  pen.dot(face_center, face_radius - 8.0, "#c98d62")
  pen.inside(circle(face_center, face_radius - 8.0), () => pen.fill(fringe, "#3d2a1e"))
  pen.ring(face_center, face_radius - 8.0, hem_color, 2.0)
  for x in [680.0, 708.0] {
    pen.dot(xy(x, 294.0), 11.0, "rgb(255 255 255 / 0.6)")
    pen.ring(xy(x, 294.0), 11.0, hem_color, 2.2)
    pen.dot(xy(x + 3.0, 294.0), 3.4, ink_color)
  }

  pen.line(points("691,293 697,293"), hem_color, 2.2)
  pen.line(curve("682,317 694,321 704,315"), "#6d3323", 2.8)
}

fn circle(center: Vector, radius: F64) -> List<Vector> {
  List.filled_by(36, at => center + Vector.at_angle(F64(at * 10).to_radians()) * radius)
}
