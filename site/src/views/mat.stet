// The cutting mat, where the keeper brushes the suit.
import browser
import ../art/pen { Pen }
import ../art/workbench { Marks }
import ../shapes/vector { Vector, height, width, xy }
import ../state/hand
import ../state/screen
import ../state/studio
import ./controls { place_of }

// What's making a stroke. Any other finger or key is ignored until it lets go.
type Holder = pointer(Int) | keyboard

const key_step = 14.0

pub view Mat(shows_marks: Bool, shows_starts: Bool) {
  var canvas: HTMLCanvasElement? = none
  var holder: Holder? = none

  live marks = Marks {
    design: studio.design,
    brush: hand.tool.brush,
    wet: hand.wet_mark,
    doomed: hand.mark_to_erase,
    are_shown: shows_marks or hand.tool == :eraser,
    shows_starts,
  }

  task paint {
    restart on @canvas is none, @marks, studio.growth, screen.size

    element = @canvas else return
    workbench.draw(Pen.on(element, xy(width, height)), studio.coat, studio.growth, @marks)
  }

  fn is_free_for(mover: Holder) -> Bool { @holder == mover or hand.wet_mark is none }

  fn press(presser: Holder, place: Vector) {
    if not is_free_for(presser) { return }
    @holder = presser
    hand.press(place)
  }

  fn move_to(mover: Holder, place: Vector) {
    if is_free_for(mover) { hand.move_to(place) }
  }

  fn press_key(event: KeyEvent) {
    place = hand.place else xy(width, height) / 2.0
    if step_for(event.key) is some(step) {
      move_to(:keyboard, (place + step * key_step).snapped())
    } else if event.key != " " {
      return
    } else if not event.repeat {
      if hand.wet_mark is none {
        press(:keyboard, place)
      } else if @holder == :keyboard {
        hand.lift()
      }
    }

    event.prevent_default()
  }

  <div class="mat">
    <div class="sheet">
      <canvas
        id="suit"
        role="application"
        aria-label="The suit. The arrows move the brush, and Space puts it down or lifts it."
        tabindex="0"
        on.mount={@canvas = element}
        on.pointerdown={if event.button == 0 { press(:pointer(event.id), place_of(event)) }}
        on.pointermove={move_to(:pointer(event.id), place_of(event))}
        on.pointerup={if @holder == :pointer(event.id) { hand.lift() }}
        on.pointercancel={if @holder == :pointer(event.id) { hand.drop_stroke() }}
        on.pointerleave={if is_free_for(:pointer(event.id)) { hand.move_away() }}
        on.keydown={press_key(event)}
        on.blur={if is_free_for(:keyboard) { hand.put_down() }}
      ></canvas>
      if hand.place is some(place) { <Cursor place={place}/> }
      if studio.design.is_blank() and hand.wet_mark is none {
        <p class="invitation">"Drag a direction line across the suit"</p>
      }
    </div>
  </div>
}

table step_for(key: Str) -> Vector? {
  "ArrowLeft"  => xy(-1.0, 0.0)
  "ArrowRight" => xy(1.0, 0.0)
  "ArrowUp"    => xy(0.0, -1.0)
  "ArrowDown"  => xy(0.0, 1.0)
  else         => none
}

view Cursor(place: Vector) {
  live across = if hand.tool is :direction | :eraser { 16.0 } else { F64(hand.radius) * 2.0 }

  <div
    class="cursor tool-{hand.tool.name}"
    style.left="{place.x / width * 100.0}%"
    style.top="{place.y / height * 100.0}%"
    style.width="{@across / width * 100.0}%"
  ></div>
}
