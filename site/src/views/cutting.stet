// The last step: both sides of the suit are laid out on cloth, at true size.
import widgets/toasts
import ../state/cutter

pub view Cutting() {
  <div class="workspace">
    <div class="mat"></div>
    <aside class="panel">
      <Measurements/>
      <section role="status">
        <dl class="figures">
          <dt>"Suit's height"</dt>
          <dd>"{cutter.chosen.suit_height_cm()} cm"</dd>
          <dt>"Suit's length"</dt>
          <dd>"{cutter.chosen.suit_length_cm()} cm"</dd>
        </dl>
      </section>
    </aside>
  </div>
}

view Measurements() {
  <section aria-label="Settings">
    <Setting
      label="Face height"
      unit="cm"
      low={90}
      high={180}
      hint=", from the bottom of the legs to the middle of the face hole"
      amount={cutter.chosen.face_height_cm}
      on.choose={cutter.set_face_height(value)}
    />
    <Setting
      label="Seam allowance"
      unit="mm"
      low={10}
      high={30}
      amount={cutter.chosen.allowance_mm}
      on.choose={cutter.set_allowance(value)}
    />
    <Setting
      label="Cloth width"
      unit="cm"
      low={110}
      high={180}
      amount={cutter.chosen.cloth_width_cm}
      on.choose={cutter.set_cloth_width(value)}
    />
  </section>
}

// An entry that's out of range is turned down, and the field goes back to what it was.
view Setting(
  label: Str,
  unit: Str,
  low: Int,
  high: Int,
  hint: Str = "",
  amount: Int,
  on.choose: Int,
) {
  fn choose(entered: Int) {
    if low <= entered <= high {
      on.choose(entered)
    } else {
      toasts.show("{label} has to be from {low} to {high} {unit}.")
    }
  }

  <label class="setting">
    <span>{label}</span>
    <span class="input">
      <input
        type="number"
        inputmode="numeric"
        aria-label={label}
        aria-description="{low} to {high} {unit}{hint}"
        min={low}
        max={high}
        value={amount}
        on.change={choose(value)}
      />
      {unit}
    </span>
    <small>"{low} to {high} {unit}{hint}"</small>
  </label>
}
