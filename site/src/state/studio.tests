// Undo, and keeping the design in the browser.
import test_tabs { open_tab }
import ../helpers/designs { upright }
import ../helpers/page { invitation, open_blank_suit, open_with, saved_design, stroke, suit, tally }

with test_tabs

test "Undo and Redo go a stroke at a time, and the design outlasts a reload" {
  tab = open_with(upright())
  stroke(tab, "200,300 300,400")
  tab.click("Blank suit")
  tab.click("Undo")
  expect saved_design(tab).marks.size == 2
  tab.click("Undo")
  expect saved_design(tab) == upright() and tab.is_disabled("Undo")
  tab.click("Redo")
  tab.click("Redo")
  expect tab.is_disabled("Redo") and tab.is_disabled("Blank suit")
  tab.reload()
  expect tab.is_visible(invitation)
}

test "Undo goes back exactly 200 steps" {
  set_time_limit(5m)
  tab = open_blank_suit()
  tab.focus("Forking")
  for _ in 0..100 {
    tab.press("left")
    tab.press("right")
  }

  for _ in 0..200 {
    expect tab.is_enabled("Undo")
    tab.click("Undo")
  }

  expect tab.is_disabled("Undo") and tally(tab) == "0 stripes, 0 forks"
}

test "Undo can't wipe out another tab's stroke" {
  first = open_with(upright())
  stroke(first, "200,300 300,400")
  second = open_tab("/")
  stroke(second, "600,300 600,400")
  expect first.is_disabled("Undo") and saved_design(first).marks.size == 3
}

test "a saved design that can't be read gives way to the starter" {
  tab = open_with(upright())
  tab.store(:local, "design", `{"marks":[{"brush":"plain","radius":9000,"spots":[]}]}`)
  tab.reload()
  expect tally(tab).starts_with("{coat_for(samples.starter).stripes.size} stripes")
}
