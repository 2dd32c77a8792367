// A bolt of cloth, with cutting lines laid on it. Lengths here are whole tenths of a millimeter,
// with x across the cloth and y along it.

pub const per_mm = 10
pub const per_cm = 100

// A cutting line keeps this far from the others, and from the cloth's edges.
pub const gap = per_cm

// Cloth is bought in steps of this.
const sale_length = 10 * per_cm

const strip_width = 50

// A cutting line goes through its corners in order, and back to the first.
pub data Corner { x: Int, y: Int }

pub data Box { left: Int, right: Int, top: Int, bottom: Int }

// The box round one side of a cutting line.
pub fn side_of(line: [Corner], at: Int) -> Box {
  (from, to) = (line[at], line[if at + 1 < line.size { at + 1 } else { 0 }])
  Box {
    left: min(from.x, to.x),
    right: max(from.x, to.x),
    top: min(from.y, to.y),
    bottom: max(from.y, to.y),
  }
}

pub type Bolt {
  pub readonly width: Size,
  pub readonly lines: List<List<Corner>>,  // They're in the order that they were laid.
  filled: List<Size>,  // How far down each lengthwise strip of the cloth has been used.
}
  claim @filled.size == @width / strip_width + 1
  claim every line in @lines { is_within_edges(line, 0, @width) and is_below_the_top(line) }
  claim every line in @lines { has_filled_for(@filled, line) }
  claim every later in 0..@lines.size {
    every earlier in 0..later { is_clear_below(@lines[later], @lines[earlier]) }
  }

pub fn Bolt.new(width: Size) -> Bolt {
  Bolt { width, lines: [], filled: List.filled(width / strip_width + 1, 0) }
}

// Moves a shape across by `across`, then slides it up the cloth until it's a gap from whatever is
// there. Returns how far down that has moved it.
pub fn Bolt.lay(edit self, shape: [Corner], across: Int) -> Int {
  require not shape.is_empty(), is_within_edges(shape, across, @width)
  claim @lines == old @lines + [moved(shape, across, result)] and @width == old @width

  down = room_for(@filled, moved(shape, across, 0))
  line = moved(shape, across, down)
  fill_for(edit @filled, line)
  @lines.push(line)
  down
}

pub fn Bolt.length_to_buy(self) -> Int {
  claim result % 1000 == 0
  claim every line in @lines {
    every corner in line { corner.y + gap <= result }
  }

  // Another 10 cm less would be too little.
  claim result <= 1000 or any line in @lines {
    any corner in line { corner.y + gap > result - 1000 }
  }

  var used = 0
  for line in @lines {
    for corner in line { used = max(used, corner.y) }
  }

  (used + gap).ceil_div(sale_length) * sale_length
}

pub fn moved(shape: [Corner], across: Int, down: Int) -> List<Corner> {
  shape.map(corner => Corner { x: corner.x + across, y: corner.y + down })
}

pub fn is_within_edges(shape: [Corner], across: Int, width: Int) -> Bool {
  shape.all(corner => gap <= corner.x + across <= width - gap)
}

spec fn is_below_the_top(line: [Corner]) -> Bool {
  every corner in line { corner.y >= gap }
}

// Wherever the two come within a gap of each other across the cloth, the later one is a gap farther
// down it. So neither is inside the other, either.
spec fn is_clear_below(later: [Corner], earlier: [Corner]) -> Bool {
  every at in 0..later.size {
    every other in 0..earlier.size {
      (own, theirs) = (side_of(later, at), side_of(earlier, other))
      own.left >= theirs.right + gap
        or theirs.left >= own.right + gap
        or own.top >= theirs.bottom + gap
    }
  }
}

spec fn has_filled_for(filled: [Size], line: [Corner]) -> Bool {
  every at in 0..line.size {
    side = side_of(line, at)
    every strip in side.left / strip_width..=side.right / strip_width {
      filled[strip] >= side.bottom
    }
  }
}

// How far down the line has to go, to be a gap below all that's been used near it.
fn room_for(filled: [Size], line: [Corner]) -> Int {
  var down = gap - line[0].y
  for at in 0..line.size {
    side = side_of(line, at)
    for strip in (side.left - gap) / strip_width..=(side.right + gap) / strip_width {
      down = max(down, filled[strip] + gap - side.top)
    }
  }

  down
}

fn fill_for(edit filled: List<Size>, line: [Corner]) {
  for at in 0..line.size {
    side = side_of(line, at)
    for strip in side.left / strip_width..=side.right / strip_width {
      filled[strip] = max(filled[strip], side.bottom)
    }
  }
}

// The box round a whole shape.
pub fn extent_of(shape: [Corner]) -> Box {
  var box = side_of(shape, 0)
  for corner in shape {
    box = Box {
      left: min(box.left, corner.x),
      right: max(box.right, corner.x),
      top: min(box.top, corner.y),
      bottom: max(box.bottom, corner.y),
    }
  }

  box
}

pub fn narrowest_cloth_cm(shape: [Corner]) -> Int {
  require not shape.is_empty()

  // The shape fits somewhere across that cloth, and nowhere across any that's narrower.
  claim any across: Int {
    every corner in shape { gap <= corner.x + across <= result * per_cm - gap }
  }

  claim every across: Int {
    any corner in shape {
      not (gap <= corner.x + across <= (result - 1) * per_cm - gap)
    }
  }

  box = extent_of(shape)
  (box.right - box.left + 2 * gap).ceil_div(per_cm)
}
