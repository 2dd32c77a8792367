// Reading back the file that's saved for printing.
import ../cutting/plan { Piece }
import ../cutting/settings { Settings }
import ../shapes/curves { is_inside, points }
import ../shapes/vector { Vector }
import ./outlines { Inking }
import ./plans { laid_out }

pub fn between(text: Str, before: Str, after: Str) -> Text {
  (text.cut_text(before).1 else panic("there's no {before}")).cut_text(after).0
}

pub fn paths_in(markup: Str, class: Str) -> List<List<Vector>> {
  data = between("{between(markup, "<path class=\"{class}\"", "/>")}", ` d="`, `"`)
  data.split('Z').list().filter(path => not path.is_empty()).map(path => points(path[1..]))
}

pub data Printed {
  sewing: List<Vector>,
  cutting: List<Vector>,
  bands: List<List<Vector>>,
  tips: List<Vector>,
}

pub fn piece_in(file: Str, id: Str) -> Printed {
  group = between(file, "<g class=\"piece\" id=\"{id}\">", `<g class="piece"`)
  [sewing] = paths_in(group, "sewing-line") else panic("a piece has one sewing line")
  [cutting] = paths_in(group, "cutting-line") else panic("a piece has one cutting line")

  // The stripes are trimmed to the very line that's cut.
  expect points(between(group, "<clipPath id=\"{id}-cut\"><path d=\"M", "Z")) == cutting
  expect group.contains("<g clip-path=\"url(#{id}-cut)\">\n<path class=\"stripes\"")
  tips = paths_in(group, "notches").map(notch => notch[0])
  Printed { sewing, cutting, bands: paths_in(group, "stripes"), tips }
}

// Whether the file, which has the first settings, prints ink on a piece at this place of the suit.
pub fn is_inked(file: Str, piece: Piece, place: Vector) -> Bool {
  placed = laid_out(Settings {}).pieces.first_where(placed => placed.piece == piece)
    else panic("every piece is laid out")
  (printed, on_cloth) = (piece_in(file, piece.id()), placed.on_cloth(place))
  expect is_inside(on_cloth, printed.sewing)
  Inking.of(printed.bands).has(on_cloth)
}
