import ../helpers/designs { mark }
import ../helpers/stripes { straight }
import ../rules/coat { Coat }
import ../shapes/curves { resampled }
import ../shapes/vector { xy }

fn guide_with(marks: List<Mark>) -> Guide {
  Guide.of(Design { marks, style: Style { spacing: 20 } })
}

test "broad and fine marks change the spacing under them, and not far away" {
  guide = guide_with([mark(:broad, "200,400 300,400"), mark(:fine, "600,400")])
  expect guide.spacing(xy(250.0, 400.0)) == 32.0
  expect guide.spacing(xy(600.0, 400.0)) == 11.6
  expect guide.spacing(xy(450.0, 400.0)) == 20.0
  expect 20.0 < guide.spacing(xy(250.0, 445.0)) < 32.0
}

test "a later mark paints over an earlier one" {
  guide = guide_with([mark(:broad, "400,400"), mark(:fine, "400,400")])
  expect guide.spacing(xy(400.0, 400.0)) == 11.6
}

// The rules only know about the discs, so these have to cover all that the keeper sees marked.
test "the plain discs cover the whole of a plain mark" (radius: design.BrushRadius) {
  plain = mark(:plain, "200,300 277,311 290,420 251,350", radius: radius)
  discs = discs_covering(plain)
  for on_line in resampled(plain.line(), 1.0) {
    for degrees in 0..360 by 30 {
      rim = on_line + Vector.at_angle(F64(degrees).to_radians()) * F64(radius)
      expect discs.any(disc => disc.covers(rim.point()))
    }
  }
}

test "room is the distance to a plain mark's edge" {
  guide = guide_with([mark(:plain, "400,400", radius: 30)])
  expect guide.room_at(xy(450.0, 400.0)).is_near(20.0, 0.01)
  expect guide.room_at(xy(400.0, 400.0)) < 0.0
}

// The haunch's seam comes to the outline from the right, so only its last stitch is this near.
test "a stripe may not end beside the stitch at the outline" {
  hem = suit.seams[4].stitches.last() else panic("a seam has stitches")
  var coat = Coat(guide_with([]).cloth)
  expect not coat.add(straight(hem.x - 50, hem.y, -40, 0))
  expect coat.add(straight(hem.x - 51, hem.y, -40, 0))
}
