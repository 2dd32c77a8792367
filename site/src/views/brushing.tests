import random
import test_tabs { BrowserTab, css, open_tab, role }
import ../helpers/designs { on_each_line, upright }
import ../helpers/page {
  each_line_switch, first_visit, inks, open_blank_suit, open_broad_with, open_unmarked, open_with,
  paint, saved_design, set, stroke, tally,
}
import ../shapes/vector { Vector, xy }
import ../stripes/design { Style }
import ../stripes/grow { coat_for }
import ../stripes/samples

with test_tabs

// Whether the switch is on, the tally, and the ink at the middle of the starter's second line.
fn shown(tab: BrowserTab) -> (Bool, Text, Text) {
  (tab.is_checked(each_line_switch), tally(tab), inks(tab, "296,391"))
}

test "a stripe on each line is off at first, is one step to undo, and outlasts a reload" {
  set_time_limit(120s)
  tab = open_unmarked()
  off = shown(tab)
  expect off == (false, "62 stripes, 10 forks", ".")

  tab.click(each_line_switch)
  on = shown(tab)
  expect on == (true, "61 stripes, 5 forks", "#")
  expect inks(tab, "515,431 296,391 712,228 620,604 227,581 847,250") == "######"

  tab.click("Undo")
  expect shown(tab) == off and tab.is_disabled("Undo")
  tab.click("Redo")
  expect shown(tab) == on and tab.is_disabled("Redo")
  tab.reload()
  tab.click("Show my marks")
  expect shown(tab) == on and saved_design(tab) == on_each_line(samples.starter)

  tab.click(each_line_switch)
  expect shown(tab) == off and saved_design(tab) == samples.starter
}

test "a second line gets its stripe until it's erased, and Blank suit leaves the switch on" {
  set_time_limit(120s)
  tab = open_blank_suit()
  set(tab, "Spacing", "30")
  set(tab, "Waviness", "0")
  stroke(tab, "300,320 300,400 300,480")
  stroke(tab, "560,320 560,400 560,480")
  expect inks(tab, "300,400 560,400") == "#."
  tab.click(each_line_switch)
  expect inks(tab, "300,400 560,400") == "##"
  second = coat_for(saved_design(tab)).stripes[1].start()
  expect (second.x, second.y) == (5600, 4000)

  tab.click("Erase")
  stroke(tab, "560,400")
  with_it = saved_design(tab)
  tab.click(each_line_switch)
  without = saved_design(tab)
  expect with_it.marks.size == 1 and with_it != without
  expect coat_for(with_it).stripes == coat_for(without).stripes

  tab.click(each_line_switch)
  tab.click("Blank suit")
  expect tab.is_visible("0 stripes, 0 forks") and tab.is_checked(each_line_switch)
}

test "the sliders and new stripes leave the switch on, and are steps of their own" {
  tab = open_with(upright())
  tab.click(each_line_switch)
  set(tab, "Waviness", "50")
  tab.click("Same marks, new stripes")
  expect tab.is_checked(each_line_switch)
  tab.click("Undo")
  tab.click("Undo")
  expect saved_design(tab) == on_each_line(upright())
}

test "the switch follows the sliders, and the keyboard can turn it and undo that" {
  tab = open_with(upright())
  tab.focus("Waviness")
  tab.press("tab")
  tab.press("space")
  expect tab.is_focused(each_line_switch) and saved_design(tab) == on_each_line(upright())
  tab.press("ctrl+z")
  expect not tab.is_checked(each_line_switch) and saved_design(tab) == upright()
  tab.press("ctrl+shift+z")
  expect tab.is_checked(each_line_switch)
}

test "the switch can be tapped on a phone" {
  tab = open_with(upright())
  tab.resize(320, 640)
  tab.tap(each_line_switch)
  expect saved_design(tab) == on_each_line(upright())
  expect not tab.overflows_horizontally(css("html"))
}

test "two tabs share the switch, and keep each other's changes" {
  first = open_with(upright())
  second = open_tab("/")
  stroke(first, "200,300 300,400")
  second.click(each_line_switch)
  expect first.is_checked(each_line_switch) and saved_design(first).marks.size == 2
}

test "a broad stripe has no wedge cut out of it where its fork kinks" {
  expect inks(open_broad_with("310,470 350,450 390,430"), "357,420 350,427") == "##"
}

// Upright stripes, with a strip from y = 370 to 435 between two plain marks.
fn open_with_a_strip() -> BrowserTab {
  tab = open_blank_suit()
  set(tab, "Spacing", "48")
  stroke(tab, "400,300 400,400 400,500")
  for y in [330, 475] { paint(tab, "Plain", "40", "100,{y} 800,{y}") }
  tab
}

test "a strip between two plain marks is striped" {
  tab = open_with_a_strip()
  level = inks(tab, List.filled_by(54, at => "{150 + at * 10},402").join(" "))
  expect level.replace("?", "").split_text(".#").list().size > 7
  expect inks(tab, "400,368 400,402 400,437") == ".#."
}

// Draws a line on the rump, and then drags down the front leg from 622,500 in steps of 2.
fn drag_down_the_leg(last_y: Int) -> BrowserTab {
  tab = first_visit()
  tab.resize(1280, 1100)
  for button in ["Show my marks", "Blank suit", each_line_switch] { tab.click(button) }
  set(tab, "Spacing", "30")
  set(tab, "Waviness", "0")
  stroke(tab, "300,320 300,400 300,480")
  stroke(tab, List.filled_by((last_y - 500) / 2 + 1, at => "622,{500 + at * 2}").join(" "))
  tab
}

test "a line has its stripe at its middle, whether it stops at the mat's edge or overshoots" {
  set_time_limit(5m)
  tab = drag_down_the_leg(each(798, 860, 900))
  expect Vector.of(coat_for(saved_design(tab)).stripes[1].start()) == xy(622.0, 652.0)
  expect inks(tab, "622,650") == "#" and tab.is_visible("27 stripes, 0 forks")
}

// Puts a finger on the slider's knob and slides it to an amount, without lifting it.
fn start_sliding(tab: BrowserTab, slider: Str, amount: Int) {
  (low, high) = (number_in(tab.attribute(slider, "min")), number_in(tab.attribute(slider, "max")))
  (box, knob) = (tab.bounding_box(slider), 16.0)
  xs = [number_in(tab.value(slider)), F64(amount)].map(
    stop => knob / 2.0 + (box.width - knob) * (stop - low) / (high - low)
  )
  tab.finger_down(slider, xs[0], box.height / 2.0)
  tab.finger_move(slider, xs[1], box.height / 2.0)
}

fn number_in(text: Text?) -> F64 { text?.to_float() else panic("a slider has numbers") }

fn spacing_and_tally(tab: BrowserTab) -> Text { "{tab.value("Spacing")}: {tally(tab)}" }

fn interrupt_spacing() -> BrowserTab {
  tab = first_visit()
  start_sliding(tab, "Spacing", 39)
  expect spacing_and_tally(tab) == "39: 44 stripes, 2 forks"
  tab.cancel_touch()
  tab
}

test "a touch on Spacing that's interrupted changes nothing" {
  tab = interrupt_spacing()
  expect spacing_and_tally(tab) == "27: 62 stripes, 10 forks" and tab.is_disabled("Undo")
  tab.reload()
  expect spacing_and_tally(tab) == "27: 62 stripes, 10 forks"
}

test "after an interrupted touch, the same drag is kept as one step" {
  tab = interrupt_spacing()
  start_sliding(tab, "Spacing", 39)
  tab.finger_up()
  expect spacing_and_tally(tab) == "39: 44 stripes, 2 forks"
  tab.click("Undo")
  expect spacing_and_tally(tab) == "27: 62 stripes, 10 forks" and tab.is_disabled("Undo")
  tab.click("Redo")
  tab.reload()
  expect spacing_and_tally(tab) == "39: 44 stripes, 2 forks"
}

// At this slant the browser cancels the pointer, to scroll, but the knob goes on following.
test "a drag that also scrolls a phone's page is dropped if it's interrupted" {
  tab = first_visit()
  tab.resize(390, 800)
  box = tab.bounding_box("Spacing")
  (x, y) = (box.width * 0.3, box.height / 2.0)
  tab.finger_down("Spacing", x, y)
  tab.finger_move("Spacing", x + 100.0, y - 100.0)
  expect tab.value("Spacing") != "27"
  tab.cancel_touch()
  expect spacing_and_tally(tab) == "27: 62 stripes, 10 forks" and tab.is_disabled("Undo")
}

const sliders: List<(Text, Int, Int)> = [
  ("Spacing", 18, 48), ("Boldness", 25, 75), ("Forking", 0, 100), ("Waviness", 0, 100),
]

fn amounts_shown(tab: BrowserTab) -> List<F64> {
  sliders.map(slider => number_in(tab.value(slider.0)))
}

// The finger stays down while the keyboard goes to Seams.
fn leave_mid_drag(tab: BrowserTab) {
  tab.press_in(role(:tab, "Brush"), "right")
  expect tab.is_visible("Save the pattern")
  tab.finger_up()
  tab.click(role(:tab, "Brush"))
}

// `kept` has the sliders' amounts at each step of the history, and `at` is the one that's worn.
fn expect_only_what_was_kept(tab: BrowserTab, kept: [List<F64>], at: Int) {
  design = saved_design(tab)
  Style { spacing, boldness, forking, waviness, .. } = design.style
  expect amounts_shown(tab) == kept[at]
  expect [F64(spacing), F64(boldness), F64(forking), F64(waviness)] == kept[at]
  expect tally(tab).starts_with("{coat_for(design).stripes.size} stripes")
  expect tab.is_disabled("Undo") == (at == 0) and tab.is_disabled("Redo") == (at == kept.size - 1)
}

test "however drags end, the page shows what's saved, and only finished ones are steps" {
  set_time_limit(5m)
  var rng = random.new(u32(each(1..=3)))
  tab = open_with(upright())
  var kept: List<List<F64>> = [amounts_shown(tab)], at = 0
  for _ in 0..16 {
    (slider, low, high) = sliders[rng.below(4)]
    start_sliding(tab, slider, low + rng.below(high - low + 1))
    tried = amounts_shown(tab)
    match rng.below(4) {
      0 => tab.cancel_touch()
      1 => leave_mid_drag(tab)
      else => {
        tab.finger_up()
        if tried != kept[at] { (kept, at) = (kept[..=at] + [tried], at + 1) }
      }
    }

    expect_only_what_was_kept(tab, kept, at)
    if at > 0 and rng.below(3) == 0 {
      tab.click("Undo")
      at -= 1
    }
  }
}

test "the same marks can have new stripes, and one Undo brings the old ones back" {
  tab = open_unmarked()
  tab.click("Same marks, new stripes")
  expect tally(tab) == "60 stripes, 6 forks"
  tab.click("Undo")
  expect tally(tab) == "62 stripes, 10 forks"
}

test "with the switch on, a line in a bare strip has the strip's first stripe" {
  set_time_limit(120s)
  tab = open_with_a_strip()
  tab.click("Direction")
  stroke(tab, "575,380 575,402 575,424")
  expect inks(tab, "575,402") == "." and tally(tab) == "35 stripes, 0 forks"
  tab.click(each_line_switch)
  expect inks(tab, "575,402") == "#" and tally(tab) == "35 stripes, 0 forks"
}

test "two lines that cross at their middles get no stripe there, even with the switch on" {
  tab = open_blank_suit()
  tab.click(each_line_switch)
  stroke(tab, "515,305 565,355 615,405")
  expect inks(tab, "565,355") == "#"
  stroke(tab, "615,305 565,355 515,405")
  expect inks(tab, "565,355") == "." and tally(tab) == "60 stripes, 0 forks"
}
