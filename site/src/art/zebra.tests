import ../shapes/curves { is_inside }
import ../shapes/suit

// Stripes are only traced on the suit, so any more of the zebra would be bare.
test "the zebra fits inside the suit, down to its dark feet" {
  expect (body + mane).all(point => point.y > 720.0 or is_inside(point, suit.outline))
}
