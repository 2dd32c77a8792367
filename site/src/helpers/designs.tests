// Designs for tests to start from, made by hand or from a seed.
import random
import ../shapes/curves { points }
import ../shapes/vector { Vector, xy }
import ../stripes/design { BaseSpacing, Brush, BrushRadius, Design, Mark, Spot, Style }
import ../stripes/samples

pub const sample_designs = [
  samples.starter,
  samples.plains,
  samples.grevys,
  samples.quagga,
  samples.whorl,
]

pub fn mark(brush: Brush, line: Str, radius: BrushRadius = 30) -> Mark {
  Mark { brush, radius, spots: points(line).map(Spot.near) }
}

// Straight stripes that all run along one line.
pub fn ruled(line: Str, spacing: BaseSpacing = 30) -> Design {
  Design { marks: [mark(:direction, line)], style: Style { spacing, waviness: 0 } }
}

// Upright stripes, with one through the middle of x = 400. Those of spacing 30 are 30.8 apart.
pub fn upright(spacing: BaseSpacing = 30) -> Design {
  ruled("400,300 400,400 400,500", spacing: spacing)
}

pub fn on_each_line(design: Design) -> Design {
  Design { ..design, style: Style { ..design.style, stripes_each_line: true } }
}

// A design such as someone might doodle, with curling strokes of every brush. Tests pin the doodles
// of some seeds, so don't change what's drawn from the generator here, or in what order.
pub fn doodle(seed: u32) -> Design {
  var rng = random.new(seed)
  doodle_from(edit rng, seed)
}

// The same, for a test that has more to draw from the generator.
pub fn doodle_from(edit rng: random.Rng, seed: u32) -> Design {
  var marks = List<Mark>()
  for number in 0..1 + rng.below(14) {
    brush = if number == 0 { Brush.direction } else { Brush.all[rng.below(4)] }
    spots = wandering_line(edit rng)
    marks.push(Mark { brush, radius: 12 + rng.below(45), spots })
  }

  (spacing, boldness) = (18 + rng.below(31), [25, 54, 75, 75][rng.below(4)])
  Design { marks, style: Style { spacing, boldness, forking: 100, waviness: rng.below(101), seed } }
}

fn wandering_line(edit rng: random.Rng) -> List<Spot> {
  var spots = List<Spot>(), place = xy(100.0 + rng.float() * 850.0, 80.0 + rng.float() * 650.0)
  var angle = rng.float() * 6.3
  curl = rng.normal() * 0.12
  for _ in 0..1 + rng.below(50) {
    spots.push(Spot.near(place))
    angle += curl + rng.normal() * 0.1
    place += Vector.at_angle(angle) * 8.0
  }

  spots
}

// Most doodles have only a line or two on the suit, so this adds some more.
pub fn lined_doodle(seed: u32) -> Design {
  var rng = random.new(seed)
  var design = on_each_line(doodle_from(edit rng, seed))
  for _ in 0..rng.below(10) {
    design.marks.push(Mark { brush: :direction, radius: 30, spots: wandering_line(edit rng) })
  }

  design
}

// Its stripes are as broad and bold as can be, all round the outline.
pub fn broad_doodle(seed: u32) -> Design {
  var design = doodle(seed)
  all_round =
    "200,700 130,400 280,260 500,280 780,90 950,290 780,330 680,600 620,720 550,570 340,560"
  design.marks.push(mark(:broad, all_round, radius: 56))
  (design.style.spacing, design.style.boldness) = (48, 75)
  design
}
