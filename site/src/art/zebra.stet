// A real zebra, facing right. It fits inside the baggy suit, so it can wear the suit's stripes.
import ../shapes/curves { curve, heading_at, points, resampled }
import ../shapes/hide { Hide, below_the_hips }
import ../shapes/pose { Stance }
import ../shapes/vector { Vector, xy }
import ./pen { Pen }

const white = "#f6efe0"
const black = "#1d1916"
const shadow = "52 34 18"

const body = curve("""
  800,126 832,146 864,192 896,240 922,274 934,298 929,319 910,331 888,326 868,305 840,288 806,276
  780,254 780,254 752,296 722,352 696,404 682,448 664,490 646,520 639,568 632,614 635,640 628,664
  625,698 630,722 636,742 636,742 604,742 604,742 597,724 602,700 602,664 596,640 594,606 580,560
  568,522 568,522 520,532 450,542 386,530 338,504 316,486 316,486 302,520 274,564 244,602 229,638
  224,690 229,722 237,742 237,742 205,742 205,742 197,724 200,692 196,648 183,612 191,586 188,548
  163,500 140,438 137,372 162,316 212,286 275,278 350,294 430,306 500,299 556,280 612,238 680,186
  748,144 800,126
  """)

const mane_top = resampled(curve("528,292 566,232 636,160 712,112 786,92 820,108 832,146"), 6.0)
const mane = bristling(mane_top) + points("790,160 680,220 560,300")
const crest = curve("556,280 612,238 680,186 748,144 790,128")

const near_ear =
  curve("778,150 778,150 758,116 756,78 768,56 768,56 792,76 806,110 804,144 804,144")

const ear_hollow = curve("789,138 789,138 771,110 769,76 769,76 788,94 796,120 789,138")
const ear_tip = curve("757,84 757,84 760,68 768,56 768,56 782,66 790,76 790,76 770,72 757,84")
const far_ear = curve("800,130 800,130 800,90 816,58 816,58 830,86 826,134 826,134")
const eye = curve("822,186 822,186 834,182 846,192 849,202 849,202 834,201 822,186")
const tail = curve("172,310 138,326 118,380 112,440 108,490")

const tail_tuft = curve(
  "112,450 112,450 124,510 120,580 106,640 106,640 100,596 92,622 92,622 90,560 98,500 112,450"
)

const hooves: List<List<Vector>> = [
  points("603,738 635,738 648,762 603,762"),
  points("204,738 236,738 249,762 204,762"),
]

const muscles: List<List<Vector>> = [
  curve("780,254 770,222 780,186"),
  curve("568,522 556,470 566,410"),
  curve("316,486 326,436 312,380"),
  curve("664,490 640,470 632,440"),
]

// Makes every other point stick out, like the ends of stiff hair.
fn bristling(line: [Vector]) -> List<Vector> {
  List.filled_by(line.size, at => {
    length = if at % 2 == 0 { -5.0 - 2.5 * (F64(at) * 1.7).sin() } else { 3.0 }
    line[at] + heading_at(line, at).sideways() * length
  })
}

pub fn draw(pen: Pen, hide: Hide, stance: Stance, swish: F64 = 0.0) {
  draw_far_legs(pen.posed(stance.far), hide)
  draw_tail(pen, swish)
  near = pen.posed(stance.near)
  near.fill(far_ear, "#4a4038")
  draw_mane(near, hide)
  near.fill(body, white)
  near.inside(body, () => {
    near.fill_all(hide.bands, black)
    draw_shading(near)
  })

  near.fill_all(hooves, "#2b2622")
  draw_face(near)
}

fn draw_far_legs(pen: Pen, hide: Hide) {
  pen.inside(below_the_hips, () => {
    pen.fill(body, "#a99c88")
    pen.inside(body, () => pen.fill_all(hide.leg_bands, black))
    pen.fill_all(hooves, black)
  })
}

fn draw_tail(pen: Pen, swish: F64) {
  swung = tail.map(point => swished(point, swish))
  pen.line(swung, "#ddd2bd", 14.0)
  pen.rungs(swung, black, 14.0, dash: 8.0)
  pen.fill(tail_tuft.map(point => swished(point, swish)), black)
}

fn swished(point: Vector, swish: F64) -> Vector {
  point.turned(swish * (point.y - 310.0) / 300.0, about: tail[0])
}

// A zebra's stripes run on up into its mane, which is dark at the tips.
fn draw_mane(pen: Pen, hide: Hide) {
  pen.fill(mane, "#e6dbc5")
  pen.inside(mane, () => {
    pen.fill_all(hide.mane_bands, black)
    pen.line(mane_top, "rgb(40 28 20 / 0.8)", 18.0)
    pen.line(crest, "rgb({shadow} / 0.3)", 14.0)
  })
}

fn draw_shading(pen: Pen) {
  pen.glow(xy(330.0, 300.0), xy(330.0, 130.0), "205 150 80", 0.2)
  pen.glow(xy(440.0, 555.0), xy(210.0, 115.0), shadow, 0.55)
  pen.glow(xy(335.0, 430.0), xy(42.0, 110.0), shadow, 0.3)
  pen.glow(xy(548.0, 460.0), xy(34.0, 100.0), shadow, 0.26)
  pen.glow(xy(740.0, 320.0), xy(44.0, 130.0), shadow, 0.38, tilt: 0.5)
  pen.glow(xy(150.0, 500.0), xy(56.0, 130.0), shadow, 0.34, tilt: -0.3)
  pen.glow(xy(235.0, 345.0), xy(95.0, 62.0), "255 250 235", 0.22, tilt: -0.3)
  pen.glow(xy(450.0, 370.0), xy(110.0, 56.0), "255 250 235", 0.16)
  pen.glow(xy(625.0, 385.0), xy(48.0, 80.0), "255 250 235", 0.16, tilt: -0.3)
  for width in [36.0, 24.0, 13.0, 4.0] { pen.line(body, "rgb({shadow} / 0.07)", width) }
  for width in [22.0, 12.0, 4.0] { pen.lines(muscles, "rgb({shadow} / 0.045)", width) }
  for foot in [xy(619.0, 748.0), xy(220.0, 748.0)] {
    pen.glow(foot, xy(50.0, 42.0), "24 20 18", 1.0)
  }

  pen.glow(xy(916.0, 308.0), xy(88.0, 84.0), "70 42 26", 1.0)
  pen.glow(xy(918.0, 312.0), xy(68.0, 66.0), "24 20 18", 1.0)
  pen.glow(xy(836.0, 193.0), xy(32.0, 22.0), "24 20 18", 0.95, tilt: 0.6)
}

fn draw_face(pen: Pen) {
  pen.fill(near_ear, "#e9dfcb")
  pen.fill(ear_hollow, "#57493e")
  pen.fill(ear_tip, black)
  pen.line(near_ear, "rgb({shadow} / 0.6)", 2.0)
  pen.fill(eye, "#0b0807")
  pen.dot(xy(838.0, 189.0), 2.6, "#f2ece0")
  pen.line(curve("910,284 918,288 921,299"), "#050404", 7.0)
  pen.line(curve("922,321 906,318 890,308"), "#050404", 2.5)
}
