// Making marks on the suit, and what the mat then shows.
import test_tabs { BrowserTab, wait }
import ../helpers/designs { upright }
import ../helpers/page {
  each_line_switch, first_visit, inks, invitation, on_screen, open_broad_with, open_with,
  open_with_a_strip, paint, saved_design, set, start_stroke, stroke, suit,
}
import ../stripes/grow { coat_for }

with test_tabs

test "one line on a blank suit stripes all of it that way" {
  tab = open_with(upright())
  tab.click("Show my marks")
  expect inks(tab, "400,380 415,380 431,380 246,380 261,380") == "#.##."
  expect not tab.is_visible(invitation)

  tab.click("Plain")
  tab.click("Blank suit")
  expect inks(tab, "400,380 415,380 431,380 246,380 261,380") == "....."
  expect tab.is_visible(invitation)

  stroke(tab, "300,380 400,380 500,380")
  expect inks(tab, "200,380 600,380 600,395 600,411 200,349") == "##.##"
}

test "the plain brush keeps stripes out, until its mark is erased" {
  tab = open_with(upright())
  tab.click("Show my marks")
  paint(tab, "Plain", "40", "246,360 308,360")
  expect inks(tab, "246,360 277,330 308,390 277,480") == "...#"

  tab.click("Erase")
  stroke(tab, "277,360")
  tab.click("Direction")
  expect inks(tab, "246,360 277,330 308,390 277,480") == "####"
  expect saved_design(tab) == upright()
}

test "a click isn't a direction, and erasing bare cloth does nothing" {
  tab = open_with(upright())
  stroke(tab, "200,400")
  expect tab.is_visible("A direction needs a line, so keep pressing and drag.")
  tab.click("Erase")
  stroke(tab, "200,400")
  expect saved_design(tab) == upright() and tab.is_disabled("Undo")
}

test "a click that slips down and back isn't a direction either" {
  tab = open_with(upright())
  stroke(tab, "200,400 200,408 200,400")
  expect saved_design(tab) == upright()
  expect tab.is_visible("A direction needs a line, so keep pressing and drag.")
}

test "the other mouse button leaves no mark" {
  tab = open_with(upright())
  tab.click("Plain")
  tab.right_click(suit)
  expect saved_design(tab) == upright()
}

test "a second finger is ignored, and a touch that's canceled leaves no mark" {
  tab = open_with(upright())
  (from, to, other) = (
    on_screen(tab, xy(200.0, 400.0)),
    on_screen(tab, xy(300.0, 400.0)),
    on_screen(tab, xy(600.0, 300.0)),
  )
  tab.finger_down(suit, from.x, from.y)
  tab.finger_down(suit, other.x, other.y, finger: 2)
  tab.finger_move(suit, other.x, other.y + 50.0, finger: 2)
  tab.finger_up(finger: 2)
  tab.finger_move(suit, to.x, to.y)
  tab.finger_up()
  line = saved_design(tab).marks[1].line()
  expect line.first() == xy(200.0, 400.0) and line.last() == xy(300.0, 400.0)
  expect line.all(place => place.y == 400.0)

  tab.finger_down(suit, other.x, other.y)
  tab.finger_move(suit, to.x, to.y)
  tab.cancel_touch()
  expect saved_design(tab).marks.size == 2
}

test "a stroke that runs off the mat ends at its edge" {
  tab = open_with(upright())
  stroke(tab, "900,400 1100,400")
  expect saved_design(tab).marks[1].line() == [xy(900.0, 400.0), xy(1000.0, 400.0)]
}

// Draws a line on the rump, and then drags down the front leg from 622,500 in steps of 2.
fn drag_down_the_leg(last_y: Int) -> BrowserTab {
  tab = first_visit()
  tab.resize(1280, 1100)
  for button in ["Show my marks", "Blank suit", each_line_switch] { tab.click(button) }
  set(tab, "Spacing", "30")
  set(tab, "Waviness", "0")
  stroke(tab, "300,320 300,400 300,480")
  stroke(tab, List.filled_by((last_y - 500) / 2 + 1, at => "622,{500 + at * 2}").join(" "))
  tab
}

test "a line has its stripe at its middle, whether it stops at the mat's edge or overshoots" {
  set_time_limit(5m)
  tab = drag_down_the_leg(each(798, 860, 900))
  expect Vector.of(coat_for(saved_design(tab)).stripes[1].start()) == xy(622.0, 652.0)
  expect inks(tab, "622,650") == "#" and tab.is_visible("27 stripes, 0 forks")
}

test "a strip between two plain marks is striped" {
  tab = open_with_a_strip()
  level = inks(tab, List.filled_by(54, at => "{150 + at * 10},402").join(" "))
  expect level.replace("?", "").split_text(".#").list().size > 7
  expect inks(tab, "400,368 400,402 400,437") == ".#."
}

test "a broad stripe has no wedge cut out of it where its fork kinks" {
  expect inks(open_broad_with("310,470 350,450 390,430"), "357,420 350,427") == "##"
}

test "stripes grow outward from the first one" {
  tab = open_with(upright())
  tab.set_reduced_motion(false)
  tab.set_frame_rate(10)
  tab.click("Show my marks")
  tab.click("Blank suit")
  tab.click("Undo")
  expect inks(tab, "400,380 154,440") == ".."
  wait(350ms)
  expect inks(tab, "400,380 154,440") == "#."
  wait(1s)
  expect inks(tab, "400,380 154,440") == "##"
}

test "the stripes give way to needles only while a direction is being drawn" {
  tab = open_with(upright())
  start_stroke(tab, "600,380 600,480")
  expect inks(tab, "246,362 250,350 250,357 257,350") == ".##."
  tab.pointer_up()
  expect inks(tab, "246,362") == "#"
}

test "the first stripe's start is ringed at the local spacing" {
  tab = open_with(upright())
  tab.click("Show my marks")
  expect inks(tab, "400,400 400,370 400,360") == "###"
  tab.click("Show the gap where each stripe started")
  expect inks(tab, "400,400 400,370 400,360") == "??#"
}

test "a painted area is tinted, except while directions are being drawn" {
  tab = open_with(upright())
  paint(tab, "Plain", "40", "277,360")
  expect inks(tab, "277,360") == "?"
  tab.click("Direction")
  expect inks(tab, "277,360") == "."
}
