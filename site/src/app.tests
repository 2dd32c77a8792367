// The page as a whole, from step to step.
import test_tabs { css, wait }
import ./helpers/designs { upright }
import ./helpers/page {
  open_blank_suit, open_unmarked, open_with, report, run_drill, set, stroke, tally, verdicts,
}

with test_tabs

// README.md's example follows this.
test "the suit of a first visit fools two zebras, and takes 7.4 m of cloth" {
  set_time_limit(120s)
  tab = open_unmarked()
  expect tally(tab) == "62 stripes, 10 forks"
  tab.click("Check the seams")
  expect tally(tab) == "27 matched pairs"

  run_drill(tab)
  expect report(tab)
    == ["You fooled 2 of 4 zebras", "Domino has joined the herd, wearing this design."]
  expect verdicts(tab) == [
    "80% alike, fooled",
    "57% alike, fooled",
    "38% alike, not fooled",
    "19% alike, not fooled",
    "Just arrived",
  ]

  tab.click("Cut it out")
  expect tab.is_visible("7.4 m")
  set(tab, "Cloth width", "152")
  expect tab.is_visible("7.6 m")
  tab.click("Save for printing")
  [file] = tab.downloads() else panic("there should be one download")
  expect file.name == "zebra-suit-cloth.svg"
  expect file.text().contains(`width="1520mm" height="7600mm"`)
}

test "three lines on a blank suit make 38 stripes and 29 pairs, and fool one zebra" {
  set_time_limit(120s)
  tab = open_blank_suit()
  for line in ["500,300 510,420 500,540", "160,330 290,390 380,510", "660,150 750,300"] {
    stroke(tab, line)
  }

  expect tally(tab) == "38 stripes, 5 forks"
  tab.click("Check the seams")
  expect tally(tab) == "29 matched pairs"
  run_drill(tab)
  expect report(tab)[0] == "You fooled 1 of 4 zebras"
  expect verdicts(tab)[..4] == [
    "51% alike, fooled",
    "36% alike, not fooled",
    "32% alike, not fooled",
    "38% alike, not fooled",
  ]
}

test "going on to the next step brings its picture into view" {
  tab = open_with(upright())
  tab.resize(390, 600)
  tab.click("Check the seams")
  wait(1s)
  expect tab.bounding_box(css(".sheet canvas")).y > 0.0
}

test "clicking about at random breaks nothing" {
  set_time_limit(120s)
  tab = open_with(upright())
  tab.set_frame_rate(2)
  tab.run_random_steps(50)
}
