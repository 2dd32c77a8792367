import test_tabs { css, role }
import ../helpers/designs { mark, upright }
import ../helpers/page { open_with, saved_design, start_stroke, stroke, suit }

with test_tabs

test "a stroke can be made with the keyboard alone" {
  tab = open_with(upright())
  tab.focus(suit)
  for key in ["p", "left", "space", "right", "down", "space"] { tab.press(key) }
  expect saved_design(tab).marks[1..] == [mark(:plain, "486,400 500,400 500,414", radius: 40)]
}

test "a stroke is given up by Escape, by leaving the suit, or by going to another step" {
  tab = open_with(upright())
  start_stroke(tab, "200,300 300,400")
  tab.press("escape")
  tab.pointer_up()

  tab.focus(suit)
  for key in ["space", "right", "right", "tab"] { tab.press(key) }
  tab.focus(suit)
  for key in ["space", "up", "up"] { tab.press(key) }
  tab.click(role(:tab, "Seams"))
  tab.click(role(:tab, "Brush"))
  expect saved_design(tab) == upright()

  stroke(tab, "200,300 300,400")
  expect saved_design(tab).marks[1..] == [mark(:direction, "200,300 300,400", radius: 40)]
}

test "the shortcuts choose tools and undo, but only while brushing" {
  tab = open_with(upright())
  for (key, tool) in [
    ("b", "Broad"), ("e", "Erase"), ("p", "Plain"), ("d", "Direction"), ("f", "Fine"),
  ] {
    tab.press(key)
    expect tab.texts(css(".tool[aria-pressed=true]")) == [tool]
  }

  stroke(tab, "200,300")
  tab.press("ctrl+z")
  expect saved_design(tab).marks.size == 1
  tab.press("ctrl+shift+z")
  tab.click("Check the seams")
  tab.press("ctrl+z")
  expect saved_design(tab).marks.size == 2
}

test "the shortcuts are listed" {
  tab = open_with(upright())
  tab.press("?")
  expect tab.is_visible("Give up a stroke")
  tab.click("Close")
  expect not tab.is_visible("Give up a stroke")
}
