import ../shapes/bands { band_around }
import ../shapes/curves { distance_to_line, is_inside }
import ../shapes/vector { Vector, xy }
import ./design { Brush, BrushRadius, Mark, Spot, Style, mark }
import ./guide { depth_at }
import ./samples

fn upright(spacing: design.BaseSpacing = 30) -> Design {
  Design {
    marks: [mark(:direction, "400,300 400,400 400,500")],
    style: Style { spacing, waviness: 0 },
  }
}

// Where the stripes' middle lines cross a level line, from left to right.
fn crossings(coat: Coat, y: F64, left: F64, right: F64) -> List<F64> {
  var found = List<F64>()
  for stripe in coat.stripes {
    for at in 1..stripe.dabs.size {
      (a, b) = (Vector.of(stripe.dabs[at - 1].ink.center), Vector.of(stripe.dabs[at].ink.center))
      if (a.y < y) != (b.y < y) and left <= a.x <= right { found.push(a.x) }
    }
  }

  found.sorted()
}

test "a suit with no direction has no stripes" {
  expect coat_for(Design {}).stripes.is_empty()
  expect coat_for(Design { marks: [mark(:broad, "400,400")] }).stripes.is_empty()
}

test "one upright line gives upright stripes, just over the spacing apart" (
  spacing: design.BaseSpacing,
) {
  coat = coat_for(upright(spacing: spacing))
  across = crossings(coat, 470.0, 200.0, 650.0)
  expect across.has(400.0) and across.size >= 9
  for at in 1..across.size {
    expect (across[at] - across[at - 1]).is_near(F64(spacing) + 0.8, 0.11)
  }
}

test "boldness is the share of the cloth that's black" (boldness: design.Boldness) {
  var design = upright()
  design.style.boldness = boldness
  bands = coat_for(design).stripes.map(stripe => band_around(stripe.dabs))
  row = List.filled_by(308, at => xy(246.05 + F64(at), 470.0))
  black = row.count(place => bands.any(band => is_inside(place, band)))
  expect (F64(black) / 3.08).is_near(F64(boldness), 3.0)
}

test "where lines fan out, new stripes start" {
  marks = [mark(:direction, "380,540 250,300"), mark(:direction, "480,540 610,300")]
  coat = coat_for(Design { marks })
  expect crossings(coat, 320.0, 260.0, 600.0).size >= crossings(coat, 520.0, 370.0, 490.0).size + 4
}

test "a stripe tapers to a point at a plain area" {
  var design = upright()
  design.marks.push(mark(:plain, "400,520", radius: 40))
  dabs = coat_for(design).stripes[0].dabs
  tip = dabs.max_by(dab => dab.ink.center.y) else panic("a stripe has dabs")
  expect 4700 <= tip.ink.center.y < 4800 and tip.ink.radius < 5
  expect dabs.any(dab => dab.ink.radius > 70)
}

// Generated numbers are mostly small, so this spreads them over the suit.
data Scribble { brush: Brush, radius: BrushRadius, path: [u16; 3] }

fn scribbled(scribbles: [Scribble], style: Style) -> Design {
  marks = scribbles.map(scribble => {
    spots = scribble.path.map(n => Spot {
      x: 100 + (Int(n) * 337 + 300) % 860,
      y: 80 + (Int(n) * 211 + 320) % 640,
    })

    Mark { brush: scribble.brush, radius: scribble.radius, spots }
  })

  Design { marks, style }
}

test "the coat accepts every stripe that's proposed" (
  first: [u16; 3],
  rest: List<Scribble>,
  style: Style,
) {
  set_time_limit(120s)
  design = scribbled(
    [Scribble { brush: :direction, radius: 12, path: first }] + rest[..min(rest.size, 12)],
    style,
  )
  expect coat_for(design).stripes == proposals(design, Guide.of(design))
}

test "no part of the starter's cloth is far from a stripe" {
  coat = coat_for(samples.starter)
  guide = Guide.of(samples.starter)
  lines = coat.stripes.map(stripe => stripe.dabs.map(dab => Vector.of(dab.ink.center)))
  for x in 100..960 by 15 {
    for y in 80..720 by 15 {
      place = xy(F64(x), F64(y))
      if depth_at(place) < 5.0 { continue }
      expect lines.any(line => distance_to_line(place, line) < guide.spacing(place) * 1.2)
    }
  }
}
