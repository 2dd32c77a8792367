// A bolt of cloth, with cutting lines laid on it. Lengths here are whole tenths of a millimeter,
// with x across the cloth and y along it.
import ./geometry { Shares }

pub const per_mm = 10
pub const per_cm = 100

// A cutting line keeps this far from the others, and from the cloth's edges.
pub const gap = per_cm

// Cloth is bought in steps of this.
const sale_length = 10 * per_cm

const strip_width = 50

// A cutting line goes through its corners in order, and back to the first.
pub data Corner { x: Int, y: Int }

pub data Box { left: Int, right: Int, top: Int, bottom: Int }

// The box round one side of a cutting line.
pub fn side_of(line: [Corner], at: Int) -> Box {
  (from, to) = (line[at], line[if at + 1 < line.size { at + 1 } else { 0 }])
  Box {
    left: min(from.x, to.x),
    right: max(from.x, to.x),
    top: min(from.y, to.y),
    bottom: max(from.y, to.y),
  }
}

pub type Bolt {
  pub readonly width: Size,
  pub readonly lines: List<List<Corner>>,  // They're in the order that they were laid.
  filled: List<Size>,  // How far down each lengthwise strip of the cloth has been used.
}
  claim @filled.size == @width / strip_width + 1
  claim every line in @lines { keeps_off_the_edges(line, @width) }
  claim every line in @lines { has_filled_for(@filled, line) }
  claim every later in 0..@lines.size {
    every earlier in 0..later { is_clear_below(@lines[later], @lines[earlier]) }
  }

pub fn Bolt.new(width: Size) -> Bolt {
  Bolt { width, lines: [], filled: List.filled(width / strip_width + 1, 0) }
}

// Moves a shape across by `across`, then slides it up the cloth until it's a gap from whatever is
// there. Returns how far down that has moved it.
pub fn Bolt.lay(edit self, shape: [Corner], across: Int) -> Int {
  require not shape.is_empty(), is_within_edges(shape, across, @width)
  claim @lines == old @lines + [moved(shape, across, result)] and @width == old @width

  down = room_for(@filled, moved(shape, across, 0))
  line = moved(shape, across, down)
  fill_for(edit @filled, line)
  @lines.push(line)
  down
}

pub fn Bolt.length_to_buy(self) -> Int {
  claim result % 1000 == 0
  claim every line in @lines {
    every corner in line { corner.y + gap <= result }
  }

  // Another 10 cm less would be too little.
  claim result <= 1000 or any line in @lines {
    any corner in line { corner.y + gap > result - 1000 }
  }

  var used = 0
  for line in @lines {
    for corner in line { used = max(used, corner.y) }
  }

  (used + gap).ceil_div(sale_length) * sale_length
}

pub fn moved(shape: [Corner], across: Int, down: Int) -> List<Corner> {
  shape.map(corner => Corner { x: corner.x + across, y: corner.y + down })
}

fn is_within_edges(shape: [Corner], across: Int, width: Int) -> Bool {
  shape.all(corner => gap <= corner.x + across <= width - gap)
}

spec fn keeps_off_the_edges(line: [Corner], width: Int) -> Bool {
  every corner in line { gap <= corner.x <= width - gap and corner.y >= gap }
}

// Wherever the two come within a gap of each other across the cloth, the later one is a gap farther
// down it. So neither is inside the other, either.
spec fn is_clear_below(later: [Corner], earlier: [Corner]) -> Bool {
  every at in 0..later.size {
    every other in 0..earlier.size {
      (own, theirs) = (side_of(later, at), side_of(earlier, other))
      own.left >= theirs.right + gap
        or theirs.left >= own.right + gap
        or own.top >= theirs.bottom + gap
    }
  }
}

spec fn has_filled_for(filled: [Size], line: [Corner]) -> Bool {
  every at in 0..line.size {
    side = side_of(line, at)
    every strip in side.left / strip_width..=side.right / strip_width {
      0 <= strip < filled.size and filled[strip] >= side.bottom
    }
  }
}

spec fn is_room(filled: [Size], side: Box, down: Int) -> Bool {
  every strip in (side.left - gap) / strip_width..=(side.right + gap) / strip_width {
    0 <= strip < filled.size and side.top + down >= filled[strip] + gap
  }
}

// How far down the line has to go, to be a gap below all that's been used near it.
fn room_for(filled: [Size], line: [Corner]) -> Int {
  claim every at in 0..line.size { is_room(filled, side_of(line, at), result) }

  var down = gap - line[0].y
  for at in 0..line.size {
    side = side_of(line, at)
    for strip in (side.left - gap) / strip_width..=(side.right + gap) / strip_width {
      down = max(down, filled[strip] + gap - side.top)
    }
  }

  down
}

fn fill_for(edit filled: List<Size>, line: [Corner]) {
  claim filled.size == old filled.size and has_filled_for(filled, line)
  claim every strip in 0..filled.size { filled[strip] >= old filled[strip] }

  for at in 0..line.size {
    side = side_of(line, at)
    for strip in side.left / strip_width..=side.right / strip_width {
      filled[strip] = max(filled[strip], side.bottom)
    }
  }
}

// The box round a whole shape.
pub fn extent_of(shape: [Corner]) -> Box {
  claim every corner in shape { result.left <= corner.x <= result.right }
  claim any corner in shape { corner.x == result.left }
  claim any corner in shape { corner.x == result.right }

  var box = side_of(shape, 0)
  for corner in shape {
    box = Box {
      left: min(box.left, corner.x),
      right: max(box.right, corner.x),
      top: min(box.top, corner.y),
      bottom: max(box.bottom, corner.y),
    }
  }

  box
}

pub fn narrowest_cloth_cm(shape: [Corner]) -> Int {
  require not shape.is_empty()

  // There's a gap to spare on each side of the shape, and on narrower cloth there wouldn't be.
  claim every left in shape {
    every right in shape { right.x - left.x + 2 * gap <= result * per_cm }
  }

  claim any left in shape {
    any right in shape { right.x - left.x + 2 * gap > (result - 1) * per_cm }
  }

  box = extent_of(shape)
  (box.right - box.left + 2 * gap).ceil_div(per_cm)
}

// The point that's `part / whole` of the way along one side of a line, multiplied by `whole`.
spec fn along(line: [Corner], at: Int, part: Int, whole: Int) -> (Int, Int) {
  (from, to) = (line[at], line[(at + 1) % line.size])
  ((whole - part) * from.x + part * to.x, (whole - part) * from.y + part * to.y)
}

// Take any point of one cutting line, and any point of one that was laid later. If they aren't a
// centimeter apart across the cloth, the later is a centimeter farther down it. So the two lines
// never cross or come closer than that, and neither can be inside the other.
pub proof fn pieces_never_overlap(
  bolt: Bolt,
  later: Int,
  at: Int,
  earlier: Int,
  other: Int,
  shares: Shares,
) {
  require 0 <= earlier < later < bolt.lines.size
  require 0 <= at < bolt.lines[later].size, 0 <= other < bolt.lines[earlier].size

  spec a = along(bolt.lines[later], at, shares.first, shares.whole)
  spec b = along(bolt.lines[earlier], other, shares.second, shares.whole)
  spec cm = 100 * shares.whole
  claim a.0 >= b.0 + cm or b.0 >= a.0 + cm or a.1 >= b.1 + cm

  a_side_is_in_its_box(bolt.lines[later], at, shares.first, shares.whole)
  a_side_is_in_its_box(bolt.lines[earlier], other, shares.second, shares.whole)
}

proof fn a_side_is_in_its_box(line: [Corner], at: Int, part: Size, whole: Size) {
  require 0 <= at < line.size, part <= whole

  spec box = side_of(line, at)
  claim whole * box.left <= along(line, at, part, whole).0 <= whole * box.right
  claim whole * box.top <= along(line, at, part, whole).1 <= whole * box.bottom
}

// Every corner is on the cloth that's bought, a centimeter or more from all four of its edges.
pub proof fn pieces_lie_on_the_cloth(bolt: Bolt) {
  claim if bolt.length_to_buy() returns length {
    every line in bolt.lines {
      every corner in line {
        100 <= corner.x <= bolt.width - 100 and 100 <= corner.y <= length - 100
      }
    }
  }
}
