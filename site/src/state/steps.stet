// Which of the page's steps is showing.
import ./drill
import ./hand

pub table Step | label: Str {
  brush        | "Brush"
  seams        | "Seams"
  trot         | "Trot"
}

pub var current = Step.brush

pub fn go_to(step: Step) {
  if step == @current { return }
  hand.drop_stroke()
  hand.move_away()
  @current = step
  if step == :trot { drill.trot(false) } else { drill.trot.stop() }
}
