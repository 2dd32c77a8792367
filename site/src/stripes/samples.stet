// Designs that come with the page.
import ../shapes/curves { curve, resampled }
import ./design { Brush, BrushRadius, Design, Mark, Spot, Style }

fn stroke(brush: Brush, knots: Str, radius: BrushRadius = 36) -> Mark {
  Mark { brush, radius, spots: resampled(curve(knots), 12.0).map(Spot.near) }
}

// What's on the suit at the first visit.
pub const starter = Design {
  marks: [
    stroke(:direction, "508,305 516,420 500,545"),
    stroke(:direction, "165,335 290,385 375,510"),
    stroke(:direction, "665,150 705,215 748,300"),
    stroke(:direction, "575,612 620,604 664,614"),
    stroke(:direction, "168,575 225,580 285,596"),
    stroke(:direction, "872,190 848,245 850,305"),
    stroke(:broad, "170,330 260,340 330,440 190,420", radius: 56),
    stroke(:fine, "620,590 620,700", radius: 46),
    stroke(:fine, "222,610 222,700", radius: 46),
    stroke(:fine, "825,160 870,280", radius: 46),
  ],
  style: Style { seed: 36 },
}

// The rest are from earlier drills. This one is after a plains zebra, which has a broad rump.
pub const plains = Design {
  marks: [
    stroke(:direction, "530,300 528,420 505,540"),
    stroke(:direction, "160,330 300,360 400,500"),
    stroke(:direction, "150,450 230,460 300,510"),
    stroke(:direction, "670,150 708,215 745,300"),
    stroke(:direction, "575,560 615,545 660,565"),
    stroke(:direction, "170,630 270,640"),
    stroke(:direction, "870,190 845,245 848,305"),
    stroke(:broad, "170,330 300,340 380,440 190,430", radius: 56),
    stroke(:fine, "620,570 620,710", radius: 46),
    stroke(:fine, "215,600 215,710", radius: 46),
    stroke(:fine, "825,160 870,280", radius: 46),
  ],
  style: Style { spacing: 31, boldness: 58, seed: 11 },
}

// A Grévy's zebra has narrow, upright stripes and a white belly.
pub const grevys = Design {
  marks: [
    stroke(:direction, "480,300 482,420 470,520"),
    stroke(:direction, "300,290 318,380 330,460"),
    stroke(:direction, "140,350 190,345 225,300"),
    stroke(:direction, "150,500 215,485 285,510"),
    stroke(:direction, "670,150 708,215 745,300"),
    stroke(:direction, "575,590 660,590"),
    stroke(:direction, "870,190 845,245 848,305"),
    stroke(:broad, "660,240 730,200", radius: 56),
    stroke(:plain, "360,540 440,556 520,548", radius: 44),
  ],
  style: Style { spacing: 18, boldness: 50, waviness: 22, seed: 5 },
}

// The quagga was striped only in front.
pub const quagga = Design {
  marks: [
    stroke(:direction, "500,300 505,450"),
    stroke(:direction, "670,150 708,215 745,300"),
    stroke(:direction, "870,190 845,245 848,305"),
    stroke(
      :plain,
      "215,710 200,560 150,330 240,300 240,520 320,400 330,540 620,560 620,710",
      radius: 56,
    ),
    stroke(:plain, "280,710 300,560 400,490 680,520", radius: 56),
    stroke(:plain, "110,560 130,400 290,290", radius: 56),
    stroke(:fine, "825,160 870,280", radius: 46),
  ],
  style: Style { spacing: 30, boldness: 62, waviness: 45, seed: 3 },
}

// Somebody got carried away.
pub const whorl = Design {
  marks: [
    stroke(:direction, "255,315 305,335 325,385 305,435 255,455 205,435 185,385 205,335 250,315"),
    stroke(:direction, "560,345 610,365 630,415 610,465 560,485 510,465 490,415 510,365 555,345"),
    stroke(:direction, "650,260 780,150"),
    stroke(:direction, "615,570 615,710"),
    stroke(:direction, "215,570 215,710"),
    stroke(:direction, "820,170 900,290"),
  ],
  style: Style { spacing: 26, waviness: 20, seed: 2 },
}
