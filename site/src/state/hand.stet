// The tool that's in the keeper's hand, and the stroke that's being made with it.
import widgets/toasts
import ../shapes/vector { Vector }
import ../stripes/design { Brush, BrushRadius, Mark }
import ../stripes/stroke { Stroke }
import ./studio

// A direction that never gets this far from its start was probably meant as a click.
const shortest_direction = 14.0

pub table Tool | label: Str  | brush: Brush? | hint: Str {
  direction    | "Direction" | :direction    | "Drag a line the way the stripes should run."
  broad        | "Broad"     | :broad        | "Paint where the stripes should be wide and far apart."
  fine         | "Fine"      | :fine         | "Paint where the stripes should be thin and close together."
  plain        | "Plain"     | :plain        | "Paint where no stripe may go."
  eraser       | "Erase"     | none          | "Click one of your marks to take it off."
}

pub var tool = Tool.direction
pub var radius: BrushRadius = 40

// Where the tool is, while it's over the mat.
pub var place: Vector? = none

// The stroke that hasn't been finished yet.
var stroke: Stroke? = none
pub live wet_mark: Mark? = @stroke?.mark

pub live mark_to_erase = if @tool == :eraser and @place is some(place) {
  studio.design.mark_at(place)
} else {
  none
}

pub fn pick_up(chosen: Tool) { @tool = chosen }
pub fn set_radius(chosen: BrushRadius) { @radius = chosen }

pub fn press(at: Vector) {
  @place = at
  if @tool.brush is some(brush) {
    @stroke = Stroke(brush, @radius, at)
  } else if @mark_to_erase is some(position) {
    studio.remove_mark(position)
  }
}

pub fn move_to(at: Vector) {
  @place = at
  if edit @stroke is some(stroke) { stroke.move_to(at) }
}

pub fn lift() {
  mark = @stroke.take()?.mark else return
  line = mark.line()
  if mark.brush == :direction
      and line.all(place => place.distance_to(line[0]) < shortest_direction) {
    toasts.show("A direction needs a line, so keep pressing and drag.")
  } else {
    studio.add_mark(mark)
  }
}

pub fn drop_stroke() { @stroke = none }
pub fn move_away() { @place = none }

pub fn put_down() {
  drop_stroke()
  move_away()
}
