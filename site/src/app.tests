import test_tabs { css, open_tab, wait }
import ./helpers/designs { mark, upright }
import ./helpers/page {
  inks, on_screen, open_blank_suit, open_unmarked, open_with, paint, report, run_drill,
  saved_design, set, start_stroke, stroke, suit, tally, verdicts,
}
import ./shapes/vector { xy }
import ./stripes/design { Style }
import ./stripes/grow { coat_for }
import ./stripes/samples

with test_tabs

const invitation = "Drag a direction line across the suit"

test "one line on a blank suit stripes all of it that way" {
  tab = open_with(upright())
  tab.click("Show my marks")
  expect inks(tab, "400,380 415,380 431,380 246,380 261,380") == "#.##."
  expect not tab.is_visible(invitation)

  tab.click("Plain")
  tab.click("Blank suit")
  expect inks(tab, "400,380 415,380 431,380 246,380 261,380") == "....."
  expect tab.is_visible(invitation)

  stroke(tab, "300,380 400,380 500,380")
  expect inks(tab, "200,380 600,380 600,395 600,411 200,349") == "##.##"
}

test "the plain brush keeps stripes out, until its mark is erased" {
  tab = open_with(upright())
  tab.click("Show my marks")
  paint(tab, "Plain", "40", "246,360 308,360")
  expect inks(tab, "246,360 277,330 308,390 277,480") == "...#"

  tab.click("Erase")
  stroke(tab, "277,360")
  tab.click("Direction")
  expect inks(tab, "246,360 277,330 308,390 277,480") == "####"
  expect saved_design(tab) == upright()
}

test "a mark has the brush and the size that were chosen" {
  tab = open_with(upright())
  expect tab.is_disabled("Brush size")
  paint(tab, "Broad", "20", "200,400")
  tab.click("Fine")
  stroke(tab, "600,400 600,500")
  expect saved_design(tab).marks[1..]
    == [mark(:broad, "200,400", radius: 20), mark(:fine, "600,400 600,500", radius: 20)]
}

test "a click isn't a direction, and erasing bare cloth does nothing" {
  tab = open_with(upright())
  stroke(tab, "200,400")
  expect tab.is_visible("A direction needs a line, so keep pressing and drag.")
  tab.click("Erase")
  stroke(tab, "200,400")
  expect saved_design(tab) == upright() and tab.is_disabled("Undo")
}

test "a click that slips down and back isn't a direction either" {
  tab = open_with(upright())
  stroke(tab, "200,400 200,408 200,400")
  expect saved_design(tab) == upright()
  expect tab.is_visible("A direction needs a line, so keep pressing and drag.")
}

test "a stroke that runs off the mat ends at its edge" {
  tab = open_with(upright())
  stroke(tab, "900,400 1100,400")
  expect saved_design(tab).marks[1].line() == [xy(900.0, 400.0), xy(1000.0, 400.0)]
}

test "a second finger is ignored, and a touch that's canceled leaves no mark" {
  tab = open_with(upright())
  (from, to, other) = (
    on_screen(tab, xy(200.0, 400.0)),
    on_screen(tab, xy(300.0, 400.0)),
    on_screen(tab, xy(600.0, 300.0)),
  )
  tab.finger_down(suit, from.x, from.y)
  tab.finger_down(suit, other.x, other.y, finger: 2)
  tab.finger_move(suit, other.x, other.y + 50.0, finger: 2)
  tab.finger_up(finger: 2)
  tab.finger_move(suit, to.x, to.y)
  tab.finger_up()
  line = saved_design(tab).marks[1].line()
  expect line.first() == xy(200.0, 400.0) and line.last() == xy(300.0, 400.0)
  expect line.all(place => place.y == 400.0)

  tab.finger_down(suit, other.x, other.y)
  tab.finger_move(suit, to.x, to.y)
  tab.cancel_touch()
  expect saved_design(tab).marks.size == 2
}

test "Undo and Redo go a stroke at a time, and the design outlasts a reload" {
  tab = open_with(upright())
  stroke(tab, "200,300 300,400")
  tab.click("Blank suit")
  tab.click("Undo")
  expect saved_design(tab).marks.size == 2
  tab.click("Undo")
  expect saved_design(tab) == upright() and tab.is_disabled("Undo")
  tab.click("Redo")
  tab.click("Redo")
  expect tab.is_disabled("Redo") and tab.is_disabled("Blank suit")
  tab.reload()
  expect tab.is_visible(invitation)
}

test "Undo can't wipe out another tab's stroke" {
  first = open_with(upright())
  stroke(first, "200,300 300,400")
  second = open_tab("/")
  stroke(second, "600,300 600,400")
  expect first.is_disabled("Undo") and saved_design(first).marks.size == 3
}

test "a slider's whole drag is one step to undo" {
  tab = open_with(upright())
  tab.click("Show my marks")
  set(tab, "Spacing", "40")
  expect inks(tab, "400,380 420,380 441,380 461,380 482,380") == "#.#.#"
  tab.click("Undo")
  expect inks(tab, "400,330 415,330 431,330 446,330 462,330") == "#.#.#"
  expect tab.value("Spacing") == "30" and tab.is_disabled("Undo")
}

test "each slider sets its own part of the style" {
  tab = open_with(upright())
  expect tab.is_disabled("Same marks, new stripes")
  for (slider, amount) in [
    ("Spacing", "48"), ("Boldness", "25"), ("Forking", "7"), ("Waviness", "100"),
  ] {
    tab.type(slider, amount)
  }

  tab.click("Same marks, new stripes")
  expect saved_design(tab).style
    == Style { spacing: 48, boldness: 25, forking: 7, waviness: 100, seed: 2 }
}

test "the tally counts the stripes and their forks" {
  tab = open_tab("/")
  stripes = coat_for(samples.starter).stripes
  forks = stripes.count(stripe => stripe.dabs[0].host is not none)
    + stripes.count(stripe => stripe.dabs[stripe.dabs.size - 1].host is not none)
  expect forks > 1 and tally(tab) == "{stripes.size} stripes, {forks} forks"
  tab.click("Blank suit")
  expect tally(tab) == "0 stripes, 0 forks"
}

test "stripes grow outward from the first one" {
  tab = open_with(upright())
  tab.set_reduced_motion(false)
  tab.set_frame_rate(10)
  tab.click("Show my marks")
  tab.click("Blank suit")
  tab.click("Undo")
  expect inks(tab, "400,380 154,440") == ".."
  wait(350ms)
  expect inks(tab, "400,380 154,440") == "#."
  wait(1s)
  expect inks(tab, "400,380 154,440") == "##"
}

test "the stripes give way to needles only while a direction is being drawn" {
  tab = open_with(upright())
  start_stroke(tab, "600,380 600,480")
  expect inks(tab, "246,362 250,350 250,357 257,350") == ".##."
  tab.pointer_up()
  expect inks(tab, "246,362") == "#"
}

test "the first stripe's start is ringed at the local spacing" {
  tab = open_with(upright())
  tab.click("Show my marks")
  expect inks(tab, "400,400 400,370 400,360") == "###"
  tab.click("Show the gap where each stripe started")
  expect inks(tab, "400,400 400,370 400,360") == "??#"
}

test "a saved design that can't be read gives way to the starter" {
  tab = open_with(upright())
  tab.store(:local, "design", `{"marks":[{"brush":"plain","radius":9000,"spots":[]}]}`)
  tab.reload()
  expect tally(tab).starts_with("{coat_for(samples.starter).stripes.size} stripes")
}

test "clicking about at random breaks nothing" {
  set_time_limit(120s)
  tab = open_with(upright())
  tab.set_frame_rate(2)
  tab.run_random_steps(50)
}

test "going on to the next step brings its picture into view" {
  tab = open_with(upright())
  tab.resize(390, 600)
  tab.click("Check the seams")
  wait(1s)
  expect tab.bounding_box(css(".sheet canvas")).y > 0.0
}

test "the other mouse button leaves no mark" {
  tab = open_with(upright())
  tab.click("Plain")
  tab.right_click(suit)
  expect saved_design(tab) == upright()
}

test "a painted area is tinted, except while directions are being drawn" {
  tab = open_with(upright())
  paint(tab, "Plain", "40", "277,360")
  expect inks(tab, "277,360") == "?"
  tab.click("Direction")
  expect inks(tab, "277,360") == "."
}

// README.md's example follows this.
test "the suit of a first visit fools two zebras, and takes 7.4 m of cloth" {
  set_time_limit(120s)
  tab = open_unmarked()
  expect tally(tab) == "62 stripes, 10 forks"
  tab.click("Check the seams")
  expect tally(tab) == "27 matched pairs"

  run_drill(tab)
  expect report(tab)
    == ["You fooled 2 of 4 zebras", "Domino has joined the herd, wearing this design."]
  expect verdicts(tab) == [
    "80% alike, fooled",
    "57% alike, fooled",
    "38% alike, not fooled",
    "19% alike, not fooled",
    "Just arrived",
  ]

  tab.click("Cut it out")
  expect tab.is_visible("7.4 m")
  set(tab, "Cloth width", "152")
  expect tab.is_visible("7.6 m")
  tab.click("Save for printing")
  [file] = tab.downloads() else panic("there should be one download")
  expect file.name == "zebra-suit-cloth.svg"
  expect file.text().contains(`width="1520mm" height="7600mm"`)
}

test "three lines on a blank suit make 38 stripes and 29 pairs, and fool one zebra" {
  set_time_limit(120s)
  tab = open_blank_suit()
  for line in ["500,300 510,420 500,540", "160,330 290,390 380,510", "660,150 750,300"] {
    stroke(tab, line)
  }

  expect tally(tab) == "38 stripes, 5 forks"
  tab.click("Check the seams")
  expect tally(tab) == "29 matched pairs"
  run_drill(tab)
  expect report(tab)[0] == "You fooled 1 of 4 zebras"
  expect verdicts(tab)[..4] == [
    "51% alike, fooled",
    "36% alike, not fooled",
    "32% alike, not fooled",
    "38% alike, not fooled",
  ]
}

test "Undo goes back exactly 200 steps" {
  set_time_limit(5m)
  tab = open_blank_suit()
  tab.focus("Forking")
  for _ in 0..100 {
    tab.press("left")
    tab.press("right")
  }

  for _ in 0..200 {
    expect tab.is_enabled("Undo")
    tab.click("Undo")
  }

  expect tab.is_disabled("Undo") and tally(tab) == "0 stripes, 0 forks"
}
