import ../helpers/designs { mark, upright }
import ../shapes/bands { band_around }
import ../shapes/curves { is_inside }
import ../shapes/vector { xy }
import ./design { Boldness }
import ./grow { coat_for }

test "boldness is the share of the cloth that's black" (boldness: Boldness) {
  var design = upright()
  design.style.boldness = boldness
  bands = coat_for(design).stripes.map(stripe => band_around(stripe.dabs))
  row = List.filled_by(308, at => xy(246.05 + F64(at), 470.0))
  black = row.count(place => bands.any(band => is_inside(place, band)))
  expect (F64(black) / 3.08).is_near(F64(boldness), 3.0)
}

test "a stripe tapers to a point at a plain area" {
  var design = upright()
  design.marks.push(mark(:plain, "400,520", radius: 40))
  dabs = coat_for(design).stripes[0].dabs
  tip = dabs.max_by(dab => dab.ink.center.y) else panic("a stripe has dabs")
  expect 4700 <= tip.ink.center.y < 4800 and tip.ink.radius < 5
  expect dabs.any(dab => dab.ink.radius > 70)
}
