// The first step: the suit, and the tools to stripe it with.
import icons { Icon }
import ../state/hand { Tool }
import ../state/steps
import ../state/studio
import ../stripes/design { Style }
import ./controls { Slider }
import ./keys
import ./mat { Mat }

var shows_marks = true
var shows_starts = false

pub view Brushing() {
  <div class="workspace">
    <Mat shows_marks={@shows_marks} shows_starts={@shows_starts}/>
    <aside class="panel">
      <Tools/>
      <Styling/>
      <section>
        <Tally/>
        <label>
          <input type="checkbox" role="switch" checked={edit @shows_marks}/>"Show my marks"
        </label>
        <label>
          <input type="checkbox" role="switch" checked={edit @shows_starts}/>
          "Show the gap where each stripe started"
        </label>
      </section>
      <footer>
        <button class="primary" on.click={steps.go_to(:seams)}>
          "Check the seams"<Icon name={icons.arrow_right}/>
        </button>
        <keys.Help/>
      </footer>
    </aside>
  </div>
}

fn start_over() {
  studio.clear()
  hand.pick_up(:direction)
}

view Tools() {
  <section aria-label="Tools">
    <div class="tools" role="group" aria-label="Brush">
      for tool in Tool.all {
        <button
          class="plain tool tool-{tool.name}"
          aria-pressed={hand.tool == tool}
          on.click={hand.pick_up(tool)}
        >
          <Icon name={icon_of(tool)}/>{tool.label}
        </button>
      }
    </div>
    <p class="hint">{hand.tool.hint}</p>
    <Slider
      label="Brush size"
      low={design.min_brush_radius}
      high={design.max_brush_radius}
      amount={hand.radius}
      is_disabled={hand.tool is :direction | :eraser}
      on.slide={hand.set_radius(value)}
    />
    <div class="buttons">
      <button disabled={not studio.can_undo} on.click={studio.step_back()}>
        <Icon name={icons.undo_2}/>"Undo"
      </button>
      <button disabled={not studio.can_redo} on.click={studio.step_forward()}>
        <Icon name={icons.redo_2}/>"Redo"
      </button>
      <button disabled={studio.design.marks.is_empty()} on.click={start_over()}>
        "Blank suit"
      </button>
    </div>
  </section>
}

view Styling() {
  live style = studio.design.style

  // A knob can go on following a finger after its pointer is canceled, so a touch is heard too.
  <section
    aria-label="The stripes"
    on.change={studio.keep_style()}
    on.pointercancel={studio.drop_style()}
    on.touchcancel={studio.drop_style()}
  >
    <Slider
      label="Spacing"
      low={design.min_spacing}
      high={design.max_spacing}
      amount={@style.spacing}
      on.slide={studio.try_style(Style { ..@style, spacing: value })}
    />
    <Slider
      label="Boldness"
      low={design.min_boldness}
      high={design.max_boldness}
      amount={@style.boldness}
      on.slide={studio.try_style(Style { ..@style, boldness: value })}
    />
    <Slider
      label="Forking"
      low={design.min_percent}
      high={design.max_percent}
      amount={@style.forking}
      on.slide={studio.try_style(Style { ..@style, forking: value })}
    />
    <Slider
      label="Waviness"
      low={design.min_percent}
      high={design.max_percent}
      amount={@style.waviness}
      on.slide={studio.try_style(Style { ..@style, waviness: value })}
    />
    <label>
      <input
        type="checkbox"
        role="switch"
        checked={@style.stripes_each_line}
        on.change={studio.set_stripes_each_line(checked)}
      />
      "A stripe on each line"
    </label>
    // With no waviness, the same marks would give much the same stripes.
    <button disabled={studio.design.is_blank() or @style.waviness == 0} on.click={studio.shuffle()}>
      <Icon name={icons.dices}/>"Same marks, new stripes"
    </button>
  </section>
}

view Tally() {
  live stripes = studio.coat.stripes.size
  live forks = studio.coat.stripes.sum(stripe => stripe.fork_count())

  <p class="tally" role="status">
    "{@stripes.with_noun("stripe", "stripes")}, {@forks.with_noun("fork", "forks")}"
  </p>
}

fn icon_of(tool: Tool) -> icons.Drawing {
  match tool {
    :direction => icons.spline
    :broad => icons.columns_2
    :fine => icons.columns_4
    :plain => icons.circle_dashed
    :eraser => icons.eraser
  }
}
