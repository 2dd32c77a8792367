// Which of the page's steps is showing.
import widgets/toasts
import ../drill/herd { Zebra }
import ./drill
import ./hand
import ./studio

pub table Step | label: Str {
  brush        | "Brush"
  seams        | "Seams"
  trot         | "Trot"
  cut          | "Cut"
}

pub var current = Step.brush

pub fn go_to(step: Step) {
  if step == @current { return }
  hand.put_down()
  studio.drop_style()
  @current = step
  Window.scroll_into_view("masthead")
  if step == :trot { drill.trot(false) } else { drill.trot.stop() }
}

// Puts a zebra's design on the suit, to work on. Undo doesn't outlast a reload, so the herd keeps
// the one that comes off.
pub fn try_on(zebra: Zebra) {
  if zebra.design != studio.design {
    if drill.welcome(studio.design) is some(newcomer) {
      toasts.show("{newcomer.name()} has joined the herd, wearing your design.")
    }

    studio.wear(zebra.design)
    toasts.show("You're wearing {zebra.name()}'s stripes. Undo brings back your own.")
  }

  go_to(:brush)
}
