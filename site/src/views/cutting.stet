// The last step: both sides of the suit are laid out on cloth, at true size.
import browser
import icons { Icon }
import widgets/toasts
import ../cutting/cutout { cutouts_of }
import ../cutting/plan { Outcome, Plan, plan_for }
import ../cutting/printout { svg_of }
import ../cutting/settings
import ../state/cutter
import ../state/studio
import ./cloth { Cloth }

pub view Cutting() {
  live outcome = plan_for(cutter.chosen)

  <div class="workspace">
    <div class="mat">
      if @outcome is :laid_out(plan) {
        <Cloth plan={plan}/>
      } else {
        <p class="no-cloth">"Nothing can be laid out until every piece fits across the cloth."</p>
      }
    </div>
    <aside class="panel">
      <Measurements/>
      <Figures outcome={@outcome}/>
      <footer>
        <p class="hint">
          "Print at full size, and check the 10 cm bar. Cut on the red lines, and match the letters and notches. The dashed sewing line isn't printed."
        </p>
        <button
          class="primary"
          disabled={@outcome is not :laid_out(_)}
          on.click={if @outcome is :laid_out(plan) { save(plan) }}
        >
          <Icon name={icons.download}/>"Save for printing"
        </button>
      </footer>
    </aside>
  </div>
}

fn save(plan: Plan) {
  svg = svg_of(plan, cutouts_of(plan, studio.coat))
  Files.download(File([svg], "zebra-suit-cloth.svg", type: "image/svg+xml"))
}

view Figures(outcome: Outcome) {
  <section role="status">
    <dl class="figures">
      <dt>"Suit's height"</dt>
      <dd>"{cutter.chosen.suit_height_cm()} cm"</dd>
      <dt>"Suit's length"</dt>
      <dd>"{cutter.chosen.suit_length_cm()} cm"</dd>
      if outcome is :laid_out(plan) {
        <dt>"Cloth to buy"</dt>
        <dd>"{(F64(plan.length_mm()) / 1000.0).to_fixed(1)} m"</dd>
      }
    </dl>
    if outcome is :too_wide(widest, cloth_cm) {
      <p class="alert warning">
        "The {widest.label.lower_ascii()} is too wide for this cloth. It needs cloth of {cloth_cm} cm."
      </p>
    }
  </section>
}

view Measurements() {
  <section aria-label="Settings">
    <Setting
      label="Face height"
      unit="cm"
      low={settings.min_face_height_cm}
      high={settings.max_face_height_cm}
      hint=", from the bottom of the legs to the middle of the face hole"
      amount={cutter.chosen.face_height_cm}
      on.choose={cutter.set_face_height(value)}
    />
    <Setting
      label="Seam allowance"
      unit="mm"
      low={settings.min_allowance_mm}
      high={settings.max_allowance_mm}
      amount={cutter.chosen.allowance_mm}
      on.choose={cutter.set_allowance(value)}
    />
    <Setting
      label="Cloth width"
      unit="cm"
      low={settings.min_cloth_width_cm}
      high={settings.max_cloth_width_cm}
      amount={cutter.chosen.cloth_width_cm}
      on.choose={cutter.set_cloth_width(value)}
    />
  </section>
}

// An entry that's out of range is turned down, and the field goes back to what it was.
view Setting(
  label: Str,
  unit: Str,
  low: Int,
  high: Int,
  hint: Str = "",
  amount: Int,
  on.choose: Int,
) {
  fn choose(entered: Int) {
    if low <= entered <= high {
      on.choose(entered)
    } else {
      toasts.show("{label} has to be from {low} to {high} {unit}.")
    }
  }

  <label class="setting">
    <span>{label}</span>
    <span class="input">
      <input
        type="number"
        inputmode="numeric"
        aria-label={label}
        aria-description="{low} to {high} {unit}{hint}"
        min={low}
        max={high}
        value={amount}
        on.change={choose(value)}
      />
      <span>{unit}</span>
    </span>
    <small>"{low} to {high} {unit}{hint}"</small>
  </label>
}
