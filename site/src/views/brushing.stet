// The first step: the suit, and the tools to stripe it with.
import icons { Icon }
import ../state/hand { Tool }
import ../state/studio
import ./mat { Mat }

var shows_marks = true

pub view Brushing() {
  <div class="workspace">
    <Mat shows_marks={@shows_marks}/>
    <aside class="panel">
      <Tools/>
      <section>
        <label class="check">
          <input type="checkbox" role="switch" checked={edit @shows_marks}/>"Show my marks"
        </label>
      </section>
    </aside>
  </div>
}

view Tools() {
  <section aria-label="Tools">
    <div class="tools" role="group" aria-label="Brush">
      for tool in Tool.all {
        <button
          class="plain tool tool-{tool.name}"
          aria-pressed={hand.tool == tool}
          on.click={hand.pick_up(tool)}
        >
          <Icon name={icon_of(tool)}/>{tool.label}
        </button>
      }
    </div>
    <p class="hint">{hand.tool.hint}</p>
    <label class="slider">
      "Brush size"
      <input
        type="range"
        min="12"
        max="56"
        disabled={hand.tool is :direction | :eraser}
        value={hand.radius}
        on.input={hand.set_radius(value)}
      />
    </label>
    <div class="buttons">
      <button disabled={not studio.can_undo} on.click={studio.step_back()}>
        <Icon name={icons.undo_2}/>"Undo"
      </button>
      <button disabled={not studio.can_redo} on.click={studio.step_forward()}>
        <Icon name={icons.redo_2}/>"Redo"
      </button>
      <button disabled={studio.design.marks.is_empty()} on.click={studio.clear()}>
        "Blank suit"
      </button>
    </div>
  </section>
}

fn icon_of(tool: Tool) -> icons.Drawing {
  match tool {
    :direction => icons.spline
    :broad => icons.tally_2
    :fine => icons.tally_4
    :plain => icons.circle_dashed
    :eraser => icons.eraser
  }
}
