// Where each of the ten pieces goes on the cloth. That follows from the settings alone.
import ../rules/bolt { Bolt, Corner, extent_of, narrowest_cloth_cm, per_cm, per_mm }
import ../shapes/curves { resampled }
import ../shapes/suit { Part }
import ../shapes/vector { Vector, xy }
import ./nesting { moves_for, upside_down }
import ./offset { outside_of }
import ./settings { Settings }
import ./sewing { sewing_line_of }

// In pixels. A long side would be kept farther from its neighbors than it needs to be.
const longest_side = 3.0

// The room that's kept for the scale bar and its label.
const bar_shape: List<Corner> =
  [(0, 0), (1200, 0), (1200, 300), (0, 300)].map(((x, y)) => Corner { x, y })

pub type Side = near | far

// Each of the five parts is cut twice, once for each side of the suit.
pub data Piece { part: Part, side: Side }

pub const all_pieces: List<Piece> =
  Part.all.flat_map(part => Side.all.map(side => Piece { part, side }))

pub fn Piece.name(self) -> Text { "{@part.label}, {@side.name} side" }
pub fn Piece.id(self) -> Text { "{@part.name}-{@side.name}" }

// `line` is the position of its cutting line on the bolt. A negative scale flips it.
pub data Placed { piece: Piece, line: Int, origin: Vector, scale: Vector }

// From the suit's pixels to the cloth's millimeters.
pub fn Placed.on_cloth(self, place: Vector) -> Vector {
  @origin + xy(place.x * @scale.x, place.y * @scale.y)
}

pub fn Placed.all_on_cloth(self, line: [Vector]) -> List<Vector> {
  line.map(place => @on_cloth(place))
}

pub type Plan {
  pub readonly settings: Settings,
  pub readonly bolt: Bolt,
  pub readonly pieces: List<Placed>,
  pub readonly bar_line: Int,
}
  // Each piece has one of the bolt's lines to itself, so what the bolt keeps apart is the pieces.
  claim every placed in @pieces { 0 <= placed.line < @bolt.lines.size }
  claim every later in 0..@pieces.size {
    every earlier in 0..later { @pieces[earlier].line < @pieces[later].line }
  }

// One of the bolt's lines, in millimeters.
pub fn Plan.line(self, number: Int) -> List<Vector> { @bolt.lines[number].map(in_mm) }

pub fn Plan.width_mm(self) -> Int { @bolt.width / per_mm }
pub fn Plan.length_mm(self) -> Int { @bolt.length_to_buy() / per_mm }

fn in_mm(corner: Corner) -> Vector { xy(F64(corner.x), F64(corner.y)) / F64(per_mm) }

pub type Outcome = laid_out(Plan) | too_wide(widest: Part, cloth_cm: Int)

pub fn plan_for(settings: Settings) -> Outcome {
  claim if result is :laid_out(plan) {
    plan.settings == settings and plan.bolt.width == settings.cloth_width_cm * 100
  }

  near_shapes = Part.all.map(part => shape_of(part, settings))
  widest = Part.all.max_by(part => width_of(near_shapes[Int(part)])) else panic("there are parts")
  cloth_cm = narrowest_cloth_cm(near_shapes[Int(widest)])
  if cloth_cm > settings.cloth_width_cm { return :too_wide(widest, cloth_cm) }

  shapes = all_pieces.map(piece => on_side(near_shapes[Int(piece.part)], piece.side))
  :laid_out(lay_out(shapes + [bar_shape], settings))
}

// The shapes are those of all the pieces, and then the bar's.
fn lay_out(shapes: [List<Corner>], settings: Settings) -> Plan {
  var cloth = Bolt(settings.cloth_width_cm * per_cm), pieces = List<Placed>()
  moves = moves_for(shapes, cloth.width)
  for line, move in moves {
    shape = shapes[move.shape]

    // allow(slow-guard): it checks the search's answer, once for each shape.
    down = cloth.lay(if move.is_upside_down { upside_down(shape) } else { shape }, move.across)
    piece = all_pieces.get(move.shape) else continue
    scale = xy(if piece.side == :far { -1.0 } else { 1.0 }, 1.0)
      * (settings.mm_per_pixel() * if move.is_upside_down { -1.0 } else { 1.0 })
    pieces.push(Placed { piece, line, origin: in_mm(Corner { x: move.across, y: down }), scale })
  }

  bar_line = moves.find_where(move => move.shape == all_pieces.size) else panic("the bar is laid")
  Plan { settings, bolt: cloth, pieces, bar_line }
}

// A part's cutting line on the near side, at true size.
fn shape_of(part: Part, settings: Settings) -> List<Corner> {
  scale = settings.mm_per_pixel()
  line = outside_of(sewing_line_of(part), F64(settings.allowance_mm) / scale)
  var shape = List<Corner>()
  for at, from in line {
    for place in resampled([from, line[(at + 1) % line.size]], longest_side) {
      corner = Corner { x: in_tenths(place.x * scale), y: in_tenths(place.y * scale) }
      if shape.last() != corner { shape.push(corner) }
    }
  }

  shape
}

fn in_tenths(mm: F64) -> Int {
  (mm * F64(per_mm)).round().to_int() else panic("a cutting line is finite")
}

fn on_side(near_shape: [Corner], side: Side) -> List<Corner> {
  near_shape.map(corner => if side == :far { Corner { ..corner, x: -corner.x } } else { corner })
}

fn width_of(shape: [Corner]) -> Int {
  box = extent_of(shape)
  box.right - box.left
}
