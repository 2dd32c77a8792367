// Brush's switch for a stripe on each line.
import test_tabs { BrowserTab, css, open_tab }
import ../helpers/designs { on_each_line, upright }
import ../helpers/page {
  each_line_switch, inks, open_blank_suit, open_unmarked, open_with, open_with_a_strip,
  saved_design, set, stroke, suit, tally,
}
import ../stripes/grow { coat_for }
import ../stripes/samples

with test_tabs

// Whether the switch is on, the tally, and the ink at the middle of the starter's second line.
fn shown(tab: BrowserTab) -> (Bool, Text, Text) {
  (tab.is_checked(each_line_switch), tally(tab), inks(tab, "296,391"))
}

test "a stripe on each line is off at first, is one step to undo, and outlasts a reload" {
  set_time_limit(120s)
  tab = open_unmarked()
  off = shown(tab)
  expect off == (false, "62 stripes, 10 forks", ".")

  tab.click(each_line_switch)
  on = shown(tab)
  expect on == (true, "61 stripes, 5 forks", "#")
  expect inks(tab, "515,431 296,391 712,228 620,604 227,581 847,250") == "######"

  tab.click("Undo")
  expect shown(tab) == off and tab.is_disabled("Undo")
  tab.click("Redo")
  expect shown(tab) == on and tab.is_disabled("Redo")
  tab.reload()
  tab.click("Show my marks")
  expect shown(tab) == on and saved_design(tab) == on_each_line(samples.starter)

  tab.click(each_line_switch)
  expect shown(tab) == off and saved_design(tab) == samples.starter
}

test "a second line gets its stripe until it's erased, and Blank suit leaves the switch on" {
  set_time_limit(120s)
  tab = open_blank_suit()
  set(tab, "Spacing", "30")
  set(tab, "Waviness", "0")
  stroke(tab, "300,320 300,400 300,480")
  stroke(tab, "560,320 560,400 560,480")
  expect inks(tab, "300,400 560,400") == "#."
  tab.click(each_line_switch)
  expect inks(tab, "300,400 560,400") == "##"
  second = coat_for(saved_design(tab)).stripes[1].start()
  expect (second.x, second.y) == (5600, 4000)

  tab.click("Erase")
  stroke(tab, "560,400")
  with_it = saved_design(tab)
  tab.click(each_line_switch)
  without = saved_design(tab)
  expect with_it.marks.size == 1 and with_it != without
  expect coat_for(with_it).stripes == coat_for(without).stripes

  tab.click(each_line_switch)
  tab.click("Blank suit")
  expect tab.is_visible("0 stripes, 0 forks") and tab.is_checked(each_line_switch)
}

test "with the switch on, a line in a bare strip has the strip's first stripe" {
  set_time_limit(120s)
  tab = open_with_a_strip()
  tab.click("Direction")
  stroke(tab, "575,380 575,402 575,424")
  expect inks(tab, "575,402") == "." and tally(tab) == "35 stripes, 0 forks"
  tab.click(each_line_switch)
  expect inks(tab, "575,402") == "#" and tally(tab) == "35 stripes, 0 forks"
}

test "two lines that cross at their middles get no stripe there, even with the switch on" {
  tab = open_blank_suit()
  tab.click(each_line_switch)
  stroke(tab, "515,305 565,355 615,405")
  expect inks(tab, "565,355") == "#"
  stroke(tab, "615,305 565,355 515,405")
  expect inks(tab, "565,355") == "." and tally(tab) == "60 stripes, 0 forks"
}

test "the sliders and new stripes leave the switch on, and are steps of their own" {
  tab = open_with(upright())
  tab.click(each_line_switch)
  set(tab, "Waviness", "50")
  tab.click("Same marks, new stripes")
  expect tab.is_checked(each_line_switch)
  tab.click("Undo")
  tab.click("Undo")
  expect saved_design(tab) == on_each_line(upright())
}

test "the switch follows the sliders, and the keyboard can turn it and undo that" {
  tab = open_with(upright())
  tab.focus("Waviness")
  tab.press("tab")
  tab.press("space")
  expect tab.is_focused(each_line_switch) and saved_design(tab) == on_each_line(upright())
  tab.press("ctrl+z")
  expect not tab.is_checked(each_line_switch) and saved_design(tab) == upright()
  tab.press("ctrl+shift+z")
  expect tab.is_checked(each_line_switch)
}

test "the switch can be tapped on a phone" {
  tab = open_with(upright())
  tab.resize(320, 640)
  tab.tap(each_line_switch)
  expect saved_design(tab) == on_each_line(upright())
  expect not tab.overflows_horizontally(css("html"))
}

test "two tabs share the switch, and keep each other's changes" {
  first = open_with(upright())
  second = open_tab("/")
  stroke(first, "200,300 300,400")
  second.click(each_line_switch)
  expect first.is_checked(each_line_switch) and saved_design(first).marks.size == 2
}
