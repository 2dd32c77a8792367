// The cutting mat, where the keeper brushes the suit.
import browser
import ../art/pen { Pen }
import ../art/workbench { Marks }
import ../shapes/vector { Vector, height, width, xy }
import ../state/hand
import ../state/screen
import ../state/studio
import ./controls { place_of }

pub view Mat(shows_marks: Bool, shows_starts: Bool) {
  var canvas: HTMLCanvasElement? = none

  // The pointer that's making a stroke. Any other finger is ignored until it's lifted.
  var holder: Int? = none

  live marks = Marks {
    design: studio.design,
    brush: hand.tool.brush,
    wet: hand.wet_mark,
    doomed: hand.mark_to_erase,
    are_shown: shows_marks or hand.tool == :eraser,
    shows_starts,
  }

  task paint {
    restart on @canvas is none, @marks, studio.growth, screen.size

    element = @canvas else return
    workbench.draw(Pen.on(element, xy(width, height)), studio.coat, studio.growth, @marks)
  }

  fn press(event: PointerEvent) {
    if event.button != 0 or @holder is not none { return }
    @holder = event.id
    hand.press(place_of(event))
  }

  fn release(event: PointerEvent, keeps_stroke: Bool) {
    if @holder != event.id { return }
    @holder = none
    if keeps_stroke { hand.lift() } else { hand.drop_stroke() }
  }

  <div class="mat">
    <div class="sheet">
      <canvas
        id="suit"
        role="img"
        aria-label="The suit"
        on.mount={@canvas = element}
        on.pointerdown={press(event)}
        on.pointermove={if @holder is none or @holder == event.id { hand.move_to(place_of(event)) }}
        on.pointerup={release(event, keeps_stroke: true)}
        on.pointercancel={release(event, keeps_stroke: false)}
        on.pointerleave={hand.move_away()}
      ></canvas>
      if hand.place is some(place) { <Cursor place={place}/> }
      if studio.design.is_blank() and hand.wet_mark is none {
        <p class="invitation">"Drag a direction line across the suit"</p>
      }
    </div>
  </div>
}

view Cursor(place: Vector) {
  live across = if hand.tool is :direction | :eraser { 16.0 } else { F64(hand.radius) * 2.0 }

  <div
    class="cursor tool-{hand.tool.name}"
    style.left="{place.x / width * 100.0}%"
    style.top="{place.y / height * 100.0}%"
    style.width="{@across / width * 100.0}%"
  ></div>
}
