// Which of the page's steps is showing.
import ./hand

pub table Step | label: Str {
  brush        | "Brush"
  seams        | "Seams"
}

pub var current = Step.brush

pub fn go_to(step: Step) {
  hand.drop_stroke()
  hand.move_away()
  @current = step
}
