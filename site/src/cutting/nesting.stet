// Looks for an order, and a way up and a place across for each shape, that take little cloth. It
// works on rough profiles and only proposes. It's the Bolt that keeps the shapes apart.
import ../rules/bolt { Corner, extent_of, gap, side_of }

const column_width = 100

// How many part-done nests are carried on at each turn, and how many may have the same shapes.
const nests_kept = 100
const most_alike = 3

// How many places across the cloth a shape is tried at, besides the left edge.
const most_shifts = 8

// `shape` is a position in the list of shapes, and `across` is how far to move it once it's turned.
pub data Move { shape: Int, is_upside_down: Bool, across: Int }

// Where a shape begins and ends in each of its columns, with a gap to spare on its right and below.
data Profile {
  tops: List<Int>,
  bottoms: List<Int>,
  bottom: Int,
  area: Int,
  last_column: Int,
  first_move: Move,  // This puts it at the left edge.
}

data Nest { filled: List<Int>, moves: List<Move> = [], length: Int = 0, area: Int = 0 }

// One more shape, added to one of the nests.
data Trial { nest: Int, profile: Int, column: Int, down: Int, bare_cloth: Int }

pub fn upside_down(shape: [Corner]) -> List<Corner> {
  shape.map(corner => Corner { x: -corner.x, y: -corner.y })
}

// One move for each shape, in the order to lay them. Each has to fit across the cloth.
pub fn moves_for(shapes: [List<Corner>], width: Int) -> List<Move> {
  var profiles = List<Profile>()
  for number, shape in shapes {
    profiles.push(profile_of(shape, number, false, width))
    profiles.push(profile_of(upside_down(shape), number, true, width))
  }

  var nests: List<Nest> = [Nest { filled: List.filled(width / column_width + 1, 0) }]
  for _ in shapes { nests = best_next(nests, profiles) }
  shortest = nests.min_by(nest => nest.length) else panic("every shape fits")
  shortest.moves
}

fn profile_of(shape: [Corner], number: Int, is_upside_down: Bool, width: Int) -> Profile {
  box = extent_of(shape)
  count = (box.right - box.left + gap) / column_width + 1
  var tops = List.filled(count, box.bottom), bottoms = List.filled(count, box.top)
  for at in 0..shape.size {
    side = side_of(shape, at)
    for column in (side.left - box.left) / column_width
        ..=(side.right - box.left + gap) / column_width {
      tops[column] = min(tops[column], side.top)
      bottoms[column] = max(bottoms[column], side.bottom + gap)
    }
  }

  Profile {
    tops,
    bottoms,
    bottom: box.bottom + gap,
    area: bottoms.sum() - tops.sum(),
    last_column: (width - 2 * gap - (box.right - box.left)) / column_width,
    first_move: Move { shape: number, is_upside_down, across: gap - box.left },
  }
}

// Adds each shape that's left to each nest, and keeps those that leave the least cloth bare.
fn best_next(nests: [Nest], profiles: [Profile]) -> List<Nest> {
  var trials = List<Trial>()
  for at, nest in nests {
    for number, profile in profiles {
      if nest.moves.any(move => move.shape == profile.first_move.shape) { continue }
      (column, down) = nest.highest_place_for(profile)
      cloth = max(nest.length, down + profile.bottom) * nest.filled.size
      bare_cloth = cloth - nest.area - profile.area
      trials.push(Trial { nest: at, profile: number, column, down, bare_cloth })
    }
  }

  var kept = List<Nest>(), alike = Map<List<Int>, Int>()
  for trial in trials.sorted_by(trial => trial.bare_cloth) {
    if kept.size == nests_kept { break }
    (nest, profile) = (nests[trial.nest], profiles[trial.profile])
    shapes = (nest.moves + [profile.first_move]).map(move => move.shape).sorted()
    edit count = alike.get_or_insert(shapes, 0)
    count += 1
    if count <= most_alike {
      kept.push(nest.with_one_more(profile, trial.column, trial.down))
    }
  }

  kept
}

// The column that the shape starts in, and how far down it has to go there.
fn Nest.highest_place_for(self, profile: Profile) -> (Int, Int) {
  shifts = min(profile.last_column, most_shifts)
  places = List.filled_by(shifts + 1, shift => {
    column = profile.last_column * shift / max(shifts, 1)
    var down = @filled[column] - profile.tops[0]
    for offset, top in profile.tops { down = max(down, @filled[column + offset] - top) }
    (column, down)
  })

  places.min_by(place => place.1) else panic("the left edge is always tried")
}

fn Nest.with_one_more(self, profile: Profile, column: Int, down: Int) -> Nest {
  var filled = @filled
  for offset, bottom in profile.bottoms { filled[column + offset] = bottom + down }
  move = Move { ..profile.first_move, across: profile.first_move.across + column * column_width }
  Nest {
    filled,
    moves: @moves + [move],
    length: max(@length, down + profile.bottom),
    area: @area + profile.area,
  }
}
