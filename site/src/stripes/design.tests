import ../helpers/designs { mark }

test "a design is blank until it has a direction" {
  expect Design { marks: [mark(:broad, "100,100")] }.is_blank()
  expect not Design { marks: [mark(:direction, "100,100 100,200")] }.is_blank()
}

test "the mark at a place is a direction if there's one, and otherwise the latest" {
  design = Design {
    marks: [mark(:direction, "100,0 100,200"), mark(:broad, "100,100"), mark(:plain, "140,100")],
  }

  expect design.mark_at(xy(111.0, 100.0)) == 0
  expect design.mark_at(xy(120.0, 100.0)) == 2
  expect design.mark_at(xy(75.0, 100.0)) == 1
  expect design.mark_at(xy(171.0, 100.0)) is none
}

test "a design reads back as it was saved" (design: Design) {
  expect json.try_decode<Design>(json.encode(design)) == design
}
