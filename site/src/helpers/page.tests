// Steps that the page tests share. Places are in the cloth's own pixels, from 0,0 to 1000,800.
import json
import test_tabs { BrowserTab, TestColor, css, open_blank_tab, role, wait }
import ../shapes/curves { points }
import ../shapes/vector { Vector, xy }
import ../stripes/design { Design }

pub const suit = css("#suit")
pub const invitation = "Drag a direction line across the suit"
pub const each_line_switch = "A stripe on each line"

// Motion is reduced, so that stripes appear at once.
pub fn first_visit() -> BrowserTab {
  tab = open_blank_tab()
  tab.set_reduced_motion(true)
  tab.visit("/")
  tab
}

pub fn open_with(design: Design) -> BrowserTab {
  tab = first_visit()
  tab.store(:local, "design", json.encode(design))
  tab.reload()
  tab
}

pub fn saved_design(tab: BrowserTab) -> Design {
  json.decode<Design>(tab.stored(:local, "design") else panic("nothing has been saved"))
}

// Enters an amount in a slider or a field. It isn't kept until Enter is pressed.
pub fn set(tab: BrowserTab, control: Str, amount: Str) {
  tab.type(control, amount)
  tab.press("enter")
}

// What the step has counted, such as "62 stripes, 10 forks".
pub fn tally(tab: BrowserTab) -> Text {
  [text] = tab.texts(css(".tally")) else panic("a step has one tally")
  text
}

pub fn on_screen(tab: BrowserTab, place: Vector) -> Vector {
  place * (tab.bounding_box(css(".sheet canvas")).width / 1000.0)
}

fn move_along(tab: BrowserTab, line: Str) {
  for place in points(line) {
    at = on_screen(tab, place)
    tab.point_at(suit, at.x, at.y)
  }
}

// Presses at the first point and moves through the rest, without letting go.
pub fn start_stroke(tab: BrowserTab, line: Str) {
  move_along(tab, line.cut(' ').0)
  tab.pointer_down()
  move_along(tab, line)
}

pub fn stroke(tab: BrowserTab, line: Str) {
  start_stroke(tab, line)
  tab.pointer_up()
}

pub fn paint(tab: BrowserTab, brush: Str, size: Str, line: Str) {
  tab.click(brush)
  tab.type("Brush size", size)
  stroke(tab, line)
}

// A first visit, with the marks hidden so that the stripes under them can be read.
pub fn open_unmarked() -> BrowserTab {
  tab = first_visit()
  tab.click("Show my marks")
  tab
}

pub fn open_blank_suit() -> BrowserTab {
  tab = open_unmarked()
  tab.click("Blank suit")
  tab
}

// A first visit, with the marks hidden, the broadest and boldest stripes, and one more line.
pub fn open_broad_with(line: Str) -> BrowserTab {
  tab = open_unmarked()
  set(tab, "Spacing", "48")
  set(tab, "Boldness", "75")
  stroke(tab, line)
  tab
}

pub fn color(tab: BrowserTab, x: F64, y: F64) -> TestColor {
  at = on_screen(tab, xy(x, y))
  tab.color_at(css(".sheet canvas"), at.x, at.y)
}

// Reads each place back from the canvas, as # for black, . for white and ? for anything else.
pub fn inks(tab: BrowserTab, places: Str) -> Text {
  points(places)
    .map(place => {
      TestColor { r, g, b, a } = color(tab, place.x, place.y)
      if a == 255 and max(r, max(g, b)) < 80 {
        "#"
      } else if min(r, min(g, b)) > 180 {
        "."
      } else {
        "?"
      }
    })
    .join("")
}

// With motion reduced, the drill ends as soon as everyone is lined up.
pub fn run_drill(tab: BrowserTab) {
  tab.click(role(:tab, "Trot"))
  wait(3s)
}

pub fn report(tab: BrowserTab) -> List<Text> { tab.texts(css(".report h2, .report p")) }

pub fn verdicts(tab: BrowserTab) -> List<Text> { tab.texts(css(".verdict")) }

// Upright stripes, with a strip from y = 370 to 435 between two plain marks.
pub fn open_with_a_strip() -> BrowserTab {
  tab = open_blank_suit()
  set(tab, "Spacing", "48")
  stroke(tab, "400,300 400,400 400,500")
  for y in [330, 475] { paint(tab, "Plain", "40", "100,{y} 800,{y}") }
  tab
}
