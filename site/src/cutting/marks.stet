// The notches, letters and name in a piece's allowance, in the cloth's millimeters.
import ../shapes/suit { Seam }
import ../shapes/vector { Vector }
import ./plan { Placed, Side }
import ./sewing { runs_with, seams_round }

// Marks keep this far from the sewing line, so that stitching a little off it doesn't show them.
const clear_margin = 5.0

const tallest_label = 9.0

// How far along a seam each mark is. The notches are uneven, so they only match one way round.
const notch_percents = [20, 70]
const letter_percent = 30
const name_percent = 50

// One for each of the suit's seams. An I would look like a notch.
table letters_of(side: Side) -> Str {
  :near => "ABCDE"
  :far  => "FGHJK"
}

// Black words on a white tag. `along` is the way that they read.
pub data Label { text: Text, center: Vector, along: Vector, height: F64 }

// The type is monospaced, and the words are fitted to this whichever font is used.
pub fn Label.text_width(self) -> F64 { F64(@text.size) * @font_size() * 0.6 }
pub fn Label.font_size(self) -> F64 { @height * 0.95 }

// As SVG writes it. It only moves and turns the words, so they're never mirrored.
pub fn Label.transform(self) -> Text {
  baseline = @center + @along.sideways() * (@height * 0.26)
  degrees = @along.angle().to_degrees()
  "translate({baseline.x.to_fixed(2)} {baseline.y.to_fixed(2)}) rotate({degrees.to_fixed(2)})"
}

pub fn Label.tag(self) -> List<Vector> {
  (ahead, down) =
    (@along * (@text_width() + @height * 0.5) / 2.0, @along.sideways() * @height / 2.0)
  [@center - ahead - down, @center + ahead - down, @center + ahead + down, @center - ahead + down]
}

// Each is a triangle that points at a stitch.
pub fn notches_of(placed: Placed, allowance: F64) -> List<List<Vector>> {
  (tip, base) = (clear_margin + 0.5, allowance - 0.5)
  seams_round(placed.piece.part).flat_map(number => notch_percents.map(percent => {
    (stitch, outward) = stitch_at(placed, suit.seams[number], percent)
    (middle, half) = (stitch + outward * base, outward.sideways() * min(base - tip, 9.0) / 2.0)
    [stitch + outward * tip, middle + half, middle - half].list()
  }))
}

// The piece's name, which goes by its longest seam, and then each seam's letter.
pub fn labels_of(placed: Placed, allowance: F64) -> List<Label> {
  numbers = seams_round(placed.piece.part)
  longest =
    numbers.max_by(number => suit.seams[number].stitches.size) else panic("a part has a seam")
  name = label(placed.piece.name(), stitch_at(placed, suit.seams[longest], name_percent), allowance)
  [name] + numbers.map(number => {
    letter = letters_of(placed.piece.side)[number..=number]
    label(letter, stitch_at(placed, suit.seams[number], letter_percent), allowance)
  })
}

fn label(text: Str, beside: (Vector, Vector), allowance: F64) -> Label {
  (stitch, outward) = beside
  Label {
    text,
    center: stitch + outward * ((clear_margin + allowance) / 2.0),
    along: outward.sideways() * if outward.y > 0.0 { -1.0 } else { 1.0 },
    height: min((allowance - clear_margin) * 0.8, tallest_label),
  }
}

// Where a stitch is on the cloth, and which way the allowance lies from it.
fn stitch_at(placed: Placed, seam: Seam, percent: Int) -> (Vector, Vector) {
  at = seam.stitches.size * percent / 100
  stitch = Vector.of(seam.stitches[at])

  // Stitches are rounded, so those next to it wouldn't give a true heading.
  heading = Vector.of(seam.stitches[at + 6]) - Vector.of(seam.stitches[at - 6])
  outward = heading.sideways() * if runs_with(placed.piece.part, seam) { -1.0 } else { 1.0 }
  (placed.on_cloth(stitch), (placed.on_cloth(stitch + outward) - placed.on_cloth(stitch)).unit())
}
