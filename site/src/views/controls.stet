// Small parts that several steps use.
import ../shapes/vector { Vector, width, xy }

// Where an event on the mat happened, in the cloth's own pixels.
pub fn place_of(event: PointerEvent) -> Vector { xy(event.x, event.y) * (width / event.width) }

pub view Slider(
  label: Str,
  low: Int,
  high: Int,
  amount: Int,
  is_disabled: Bool = false,
  on.slide: Int,
) {
  <div class="slider">
    <span aria-hidden="true">{label}</span>
    <input
      type="range"
      aria-label={label}
      min={low}
      max={high}
      disabled={is_disabled}
      value={amount}
      on.input={on.slide(value)}
    />
  </div>
}
