// Designs that come with the page.
import ../shapes/curves { curve, resampled }
import ./design { Brush, BrushRadius, Design, Mark, Spot, Style }

fn stroke(brush: Brush, knots: Str, radius: BrushRadius = 36) -> Mark {
  Mark { brush, radius, spots: resampled(curve(knots), 12.0).map(Spot.near) }
}

// What's on the suit at the first visit.
pub const starter = Design {
  marks: [
    stroke(:direction, "508,305 516,420 500,545"),
    stroke(:direction, "165,335 290,385 375,510"),
    stroke(:direction, "665,150 705,215 748,300"),
    stroke(:direction, "575,612 620,604 664,614"),
    stroke(:direction, "168,575 225,580 285,596"),
    stroke(:direction, "872,190 848,245 850,305"),
    stroke(:broad, "170,330 260,340 330,440 190,420", radius: 56),
    stroke(:fine, "620,590 620,700", radius: 46),
    stroke(:fine, "222,610 222,700", radius: 46),
    stroke(:fine, "825,160 870,280", radius: 46),
  ],
}
