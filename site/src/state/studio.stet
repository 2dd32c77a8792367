// The design that's on the suit, and its history.
import storage
import extra/undo
import ../stripes/design { Design, Mark, Style }
import ../stripes/grow { coat_for }
import ../stripes/samples
import ./screen

const growing_ms = 900.0

// Undo would wipe out whatever another tab has just done, so that ends the history.
live saved = storage.slot("design", samples.starter, on.outside_change: forget_history())
var history = undo.History<Design>.new(max_steps: 200)

// While a slider is held its style is only being tried on, so that the drag is one step to undo.
var trial_style: Style? = none

pub live design = Design { marks: @saved.value.marks, style: @trial_style else @saved.value.style }
pub live coat = coat_for(@design)
pub live can_undo = @history.can_undo()
pub live can_redo = @history.can_redo()

// How far the stripes have grown since the marks last changed, from 0 to 1.
pub var growth = 0.0

task grow {
  restart on @design.marks, @design.style.seed

  @growth = if screen.is_still() { 1.0 } else { 0.0 }
  start = await Window.next_frame()
  while @growth < 1.0 {
    @growth = min((await Window.next_frame() - start) / growing_ms, 1.0)
  }
}

fn forget_history() {
  @history.clear()
  drop_style()
}

// Changes the design, as one step of its history.
pub fn wear(changed: Design) {
  drop_style()
  if changed == @saved.value { return }
  @history.record(@saved.value)
  @saved.set(changed)
}

pub fn add_mark(mark: Mark) { wear(Design { ..@design, marks: @design.marks + [mark] }) }

pub fn remove_mark(position: Int) {
  var changed = copy @design
  _ = changed.marks.remove(position)
  wear(changed)
}

pub fn clear() { wear(Design { ..@design, marks: [] }) }

pub fn try_style(style: Style) { @trial_style = style }
pub fn keep_style() { wear(@design) }
pub fn drop_style() { @trial_style = none }

pub fn set_stripes_each_line(is_on: Bool) {
  wear(Design { ..@design, style: Style { ..@design.style, stripes_each_line: is_on } })
}

// The same marks, with other ripples and forks.
pub fn shuffle() {
  wear(Design { ..@design, style: Style { ..@design.style, seed: @design.style.seed +% 1 } })
}

pub fn step_back() {
  drop_style()
  var earlier = copy @saved.value
  if @history.undo(edit earlier) { @saved.set(earlier) }
}

pub fn step_forward() {
  drop_style()
  var later = copy @saved.value
  if @history.redo(edit later) { @saved.set(later) }
}
