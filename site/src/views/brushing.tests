// Brush's panel, with its tools, sliders and tally.
import random
import test_tabs { BrowserTab, open_tab, role }
import ../helpers/designs { mark, upright }
import ../helpers/page {
  first_visit, inks, open_unmarked, open_with, paint, saved_design, set, stroke, suit, tally,
}
import ../stripes/design { Style }
import ../stripes/grow { coat_for }
import ../stripes/samples

with test_tabs

test "a mark has the brush and the size that were chosen" {
  tab = open_with(upright())
  expect tab.is_disabled("Brush size")
  paint(tab, "Broad", "20", "200,400")
  tab.click("Fine")
  stroke(tab, "600,400 600,500")
  expect saved_design(tab).marks[1..]
    == [mark(:broad, "200,400", radius: 20), mark(:fine, "600,400 600,500", radius: 20)]
}

test "the tally counts the stripes and their forks" {
  tab = open_tab("/")
  stripes = coat_for(samples.starter).stripes
  forks = stripes.count(stripe => stripe.dabs[0].host is not none)
    + stripes.count(stripe => stripe.dabs[stripe.dabs.size - 1].host is not none)
  expect forks > 1 and tally(tab) == "{stripes.size} stripes, {forks} forks"
  tab.click("Blank suit")
  expect tally(tab) == "0 stripes, 0 forks"
}

test "each slider sets its own part of the style" {
  tab = open_with(upright())
  expect tab.is_disabled("Same marks, new stripes")
  for (slider, amount) in [
    ("Spacing", "48"), ("Boldness", "25"), ("Forking", "7"), ("Waviness", "100"),
  ] {
    tab.type(slider, amount)
  }

  tab.click("Same marks, new stripes")
  expect saved_design(tab).style
    == Style { spacing: 48, boldness: 25, forking: 7, waviness: 100, seed: 2 }
}

test "the same marks can have new stripes, and one Undo brings the old ones back" {
  tab = open_unmarked()
  tab.click("Same marks, new stripes")
  expect tally(tab) == "60 stripes, 6 forks"
  tab.click("Undo")
  expect tally(tab) == "62 stripes, 10 forks"
}

test "a slider's whole drag is one step to undo" {
  tab = open_with(upright())
  tab.click("Show my marks")
  set(tab, "Spacing", "40")
  expect inks(tab, "400,380 420,380 441,380 461,380 482,380") == "#.#.#"
  tab.click("Undo")
  expect inks(tab, "400,330 415,330 431,330 446,330 462,330") == "#.#.#"
  expect tab.value("Spacing") == "30" and tab.is_disabled("Undo")
}

// Puts a finger on the slider's knob and slides it to an amount, without lifting it.
fn start_sliding(tab: BrowserTab, slider: Str, amount: Int) {
  (low, high) = (number_in(tab.attribute(slider, "min")), number_in(tab.attribute(slider, "max")))
  (box, knob) = (tab.bounding_box(slider), 16.0)
  xs = [number_in(tab.value(slider)), F64(amount)].map(
    stop => knob / 2.0 + (box.width - knob) * (stop - low) / (high - low)
  )
  tab.finger_down(slider, xs[0], box.height / 2.0)
  tab.finger_move(slider, xs[1], box.height / 2.0)
}

fn number_in(text: Text?) -> F64 { text?.to_float() else panic("a slider has numbers") }

fn spacing_and_tally(tab: BrowserTab) -> Text { "{tab.value("Spacing")}: {tally(tab)}" }

fn interrupt_spacing() -> BrowserTab {
  tab = first_visit()
  start_sliding(tab, "Spacing", 39)
  expect spacing_and_tally(tab) == "39: 44 stripes, 2 forks"
  tab.cancel_touch()
  tab
}

test "a touch on Spacing that's interrupted changes nothing" {
  tab = interrupt_spacing()
  expect spacing_and_tally(tab) == "27: 62 stripes, 10 forks" and tab.is_disabled("Undo")
  tab.reload()
  expect spacing_and_tally(tab) == "27: 62 stripes, 10 forks"
}

test "after an interrupted touch, the same drag is kept as one step" {
  tab = interrupt_spacing()
  start_sliding(tab, "Spacing", 39)
  tab.finger_up()
  expect spacing_and_tally(tab) == "39: 44 stripes, 2 forks"
  tab.click("Undo")
  expect spacing_and_tally(tab) == "27: 62 stripes, 10 forks" and tab.is_disabled("Undo")
  tab.click("Redo")
  tab.reload()
  expect spacing_and_tally(tab) == "39: 44 stripes, 2 forks"
}

// At this slant the browser cancels the pointer, to scroll, but the knob goes on following.
test "a drag that also scrolls a phone's page is dropped if it's interrupted" {
  tab = first_visit()
  tab.resize(390, 800)
  box = tab.bounding_box("Spacing")
  (x, y) = (box.width * 0.3, box.height / 2.0)
  tab.finger_down("Spacing", x, y)
  tab.finger_move("Spacing", x + 100.0, y - 100.0)
  expect tab.value("Spacing") != "27"
  tab.cancel_touch()
  expect spacing_and_tally(tab) == "27: 62 stripes, 10 forks" and tab.is_disabled("Undo")
}

const sliders: List<(Text, Int, Int)> = [
  ("Spacing", 18, 48), ("Boldness", 25, 75), ("Forking", 0, 100), ("Waviness", 0, 100),
]

fn amounts_shown(tab: BrowserTab) -> List<F64> {
  sliders.map(slider => number_in(tab.value(slider.0)))
}

// The finger stays down while the keyboard goes to Seams.
fn leave_mid_drag(tab: BrowserTab) {
  tab.press_in(role(:tab, "Brush"), "right")
  expect tab.is_visible("Save the pattern")
  tab.finger_up()
  tab.click(role(:tab, "Brush"))
}

// `kept` has the sliders' amounts at each step of the history, and `at` is the one that's worn.
fn expect_only_what_was_kept(tab: BrowserTab, kept: [List<F64>], at: Int) {
  design = saved_design(tab)
  Style { spacing, boldness, forking, waviness, .. } = design.style
  expect amounts_shown(tab) == kept[at]
  expect [F64(spacing), F64(boldness), F64(forking), F64(waviness)] == kept[at]
  expect tally(tab).starts_with("{coat_for(design).stripes.size} stripes")
  expect tab.is_disabled("Undo") == (at == 0) and tab.is_disabled("Redo") == (at == kept.size - 1)
}

test "however drags end, the page shows what's saved, and only finished ones are steps" {
  set_time_limit(5m)
  var rng = random.new(u32(each(1..=3)))
  tab = open_with(upright())
  var kept: List<List<F64>> = [amounts_shown(tab)], at = 0
  for _ in 0..16 {
    (slider, low, high) = sliders[rng.below(4)]
    start_sliding(tab, slider, low + rng.below(high - low + 1))
    tried = amounts_shown(tab)
    match rng.below(4) {
      0 => tab.cancel_touch()
      1 => leave_mid_drag(tab)
      else => {
        tab.finger_up()
        if tried != kept[at] { (kept, at) = (kept[..=at] + [tried], at + 1) }
      }
    }

    expect_only_what_was_kept(tab, kept, at)
    if at > 0 and rng.below(3) == 0 {
      tab.click("Undo")
      at -= 1
    }
  }
}
