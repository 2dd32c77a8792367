// These read the saved file back, and use nothing else of what went into it.
import ../helpers/designs { broad_doodle }
import ../helpers/outlines { Inking, closed }
import ../helpers/plans { chosen, laid_out }
import ../helpers/printouts { Printed, between, paths_in, piece_in }
import ../shapes/curves { Bounds, distance_to_line, heading_at, is_inside, length_of, points }
import ../shapes/suit { Part }
import ../shapes/vector { Vector, xy }
import ../stripes/design { Design }
import ../stripes/grow { coat_for }
import ../stripes/samples
import ./cutout { cutouts_of }
import ./settings { Settings }

fn file_for(design: Design, settings: Settings = Settings {}) -> Text {
  plan = laid_out(settings)
  svg_of(plan, cutouts_of(plan, coat_for(design)))
}

test "the file has ten pieces, one face hole and a bar of 100 mm" {
  file = file_for(samples.starter, each(Settings {}, chosen(100, 10, 110)))
  expect file.split_text(`class="piece"`).list().size == 11
  expect file.split_text(`class="face-hole"`).list().size == 2
  expect between(file, `class="face-hole"`, "/>").contains(` r="100.0"`)
  expect (Bounds.around(paths_in(file, "bar")[0]).size().x - 100.0).abs() < 0.001
  expect between(file, `<g id="ruler">`, "</g>").contains(">10 cm</text>")
  expect not file.contains("scale(") and not file.contains("matrix(")
}

test "each far piece is the near one, mirrored" {
  (file, part) = (file_for(samples.starter), each(Part.all))
  (near, far) = (piece_in(file, "{part.name}-near"), piece_in(file, "{part.name}-far"))
  (own, theirs) =
    (near.cutting + near.bands.flat_map(it => it), far.cutting + far.bands.flat_map(it => it))
  expect own.size == theirs.size and near.bands.size > 5

  // If just one of them is upside down, the mirror runs across the cloth.
  expect [xy(-1.0, 1.0), xy(1.0, -1.0)].any(flip => every at in 0..own.size {
    offset = own[at] - own[0]
    (theirs[at] - theirs[0]).distance_to(xy(offset.x * flip.x, offset.y * flip.y)) < 0.25
  })
}

// The two places on the sewing line that the notches of its nth seam point at.
fn Printed.notched(self, nth: Int) -> List<Vector> {
  @tips[2 * nth..2 * nth + 2].map(
    tip => @sewing.min_by(place => place.distance_to(tip)) else panic("it has a sewing line")
  )
}

// Slides and turns the piece until two of its places are on two others.
fn Printed.laid_on(self, from: [Vector], to: [Vector]) -> Printed {
  turn = (to[1] - to[0]).angle() - (from[1] - from[0]).angle()
  lines = ([@sewing, @cutting] + @bands).map(
    line => line.map(place => to[0] + (place - from[0]).turned(turn))
  )
  Printed { sewing: lines[0], cutting: lines[1], bands: lines[2..], tips: [] }
}

fn Printed.stripes_across(self, seam: [Vector]) -> Int {
  inking = Inking.of(@bands)
  inked = seam.map(place => inking.has(place))
  List.filled_by(seam.size, at => inked[at] and (at == 0 or not inked[at - 1])).count(it => it)
}

// A seam, as each of its parts and its place among that part's, with its length and its pairs.
const seams: List<(Part, Int, Part, Int, F64, Int)> = [
  (:hood, 0, :shoulders, 1, 90.0, 5),
  (:shoulders, 0, :rump, 1, 64.0, 3),
  (:shoulders, 2, :front_leg, 1, 116.0, 11),
  (:front_leg, 0, :back_leg, 1, 56.0, 3),
  (:rump, 0, :back_leg, 0, 111.0, 5),
]

test "with their notches together, two pieces meet along their seam and show the same stripes" {
  (file, side) = (file_for(samples.starter), each("near", "far"))
  (first, own_nth, second, their_nth, cm, pairs) = each(seams)
  (own, loose) = (piece_in(file, "{first.name}-{side}"), piece_in(file, "{second.name}-{side}"))
  theirs = loose.laid_on(loose.notched(their_nth), own.notched(own_nth))

  // A sewing line starts at the end of a seam, so the stitches in common are one run or two.
  is_shared = own.sewing.map(place => distance_to_line(place, closed(theirs.sewing)) < 0.3)
  start = is_shared.find(false) else panic("there's more to a piece than one seam")
  seam = List
    .filled_by(own.sewing.size, at => (start + at) % own.sewing.size)
    .filter(at => is_shared[at])
    .map(at => own.sewing[at])
  expect (length_of(seam) / 10.0).round() == cm
  expect own.stripes_across(seam) == pairs and theirs.stripes_across(seam) == pairs

  (own_ink, their_ink) = (Inking.of(own.bands), Inking.of(theirs.bands))
  for at, stitch in seam {
    for depth in [-14.0, -7.0, 0.0, 7.0, 14.0] {
      place = stitch + heading_at(seam, at).sideways() * depth
      expect is_inside(place, own.cutting) and is_inside(place, theirs.cutting)

      // The file rounds to a tenth of a millimeter, which tells at a stripe's very edge.
      expect own_ink.has(place) == their_ink.has(place)
        or own.bands.any(band => distance_to_line(place, band) < 0.3)
    }
  }
}

fn without_stripes(file: Str) -> List<Text> {
  file.lines()
    .filter(line => not (line.contains(`"stripes"`) or line.contains(`"run-ons"`)))
    .map(line => "{line}")
}

test "a blank suit has the same pieces and marks, and no ink" {
  blank = file_for(Design {})
  expect without_stripes(blank) == without_stripes(file_for(samples.starter))
  expect blank.lines().count(line => line == `<path class="stripes" d=""/>`) == 10
  expect not blank.contains("<circle cx")
}

test "a stripe's run-on is printed only beyond the suit's outline" {
  (file, id) = (file_for(broad_doodle(1)), "back_leg-{each("near", "far")}")
  piece = piece_in(file, id)
  window = between(file, "<clipPath id=\"{id}-beyond\"><path clip-rule=\"evenodd\" d=\"M", `Z"`)
  [cutting, outline] = window.split_text("ZM").list().map(path => points(path))
    else panic("it's what is between two lines")
  expect cutting == piece.cutting
  expect piece.sewing.all(
    place => is_inside(place, outline) or distance_to_line(place, outline) < 0.2
  )

  ends = between(file, "clip-path=\"url(#{id}-beyond)\">", "</g>").split_text("<circle").list()[1..]
  expect ends.size > 3
  for end in ends {
    center = points("{between(end, `cx="`, `"`)},{between(end, `cy="`, `"`)}")[0]
    expect not is_inside(center, outline)
    expect piece.bands.any(band => distance_to_line(center, closed(band)) < 0.2)
  }
}
