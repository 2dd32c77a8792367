import json
import test_tabs { BrowserTab, css, role, wait }
import ../drill/herd { Herd }
import ../helpers { open_with, upright }
import ../stripes/design { Design, Style, mark }

with test_tabs

fn ruled(line: Str, spacing: design.BaseSpacing = 30) -> Design {
  Design { marks: [mark(:direction, line)], style: Style { spacing, waviness: 0 } }
}

// Against upright stripes that are 30 apart, these are 75%, 0% and 50% alike.
fn three_designs() -> List<Design> {
  [ruled("400,300 400,500", spacing: 40), ruled("300,400 500,400"), ruled("400,300 500,473")]
}

fn open_herd(designs: [Design], costume: Design = upright()) -> BrowserTab {
  tab = open_with(costume)
  tab.store(:local, "herd", json.encode(Herd.wearing(designs)))
  tab.set_frame_rate(4)
  tab
}

// With motion reduced, the drill ends as soon as everyone is lined up.
fn run_drill(tab: BrowserTab) {
  tab.click(role(:tab, "Trot"))
  wait(3s)
}

fn report(tab: BrowserTab) -> List<Text> { tab.texts(css(".report h2, .report p")) }

fn saved_herd(tab: BrowserTab) -> List<Design> {
  herd = json.decode<Herd>(tab.stored(:local, "herd") else panic("no herd has been saved"))
  herd.zebras.map(zebra => zebra.design)
}

test "the drill counts who's fooled, and the design joins the herd just once" {
  tab = open_herd(three_designs())
  run_drill(tab)
  expect report(tab)
    == ["You fooled 2 of 3 zebras", "Dizzy has joined the herd, wearing this design."]
  expect saved_herd(tab) == three_designs() + [upright()]

  tab.click("Trot again")
  wait(2s)
  expect report(tab)[0] == "Act natural…"
  tab.click("Skip to the end")
  wait(1s)
  expect report(tab)[0] == "You fooled 3 of 4 zebras"
  expect saved_herd(tab).size == 4
}

test "the trot ends by itself, but not if the keeper goes back to the mat" {
  set_time_limit(120s)
  tab = open_herd(three_designs()[..1])
  tab.set_reduced_motion(false)
  run_drill(tab)
  tab.click(role(:tab, "Brush"))
  wait(10s)
  expect saved_herd(tab).size == 1

  run_drill(tab)
  expect report(tab)[0] == "Act natural…"
  wait(4s)
  expect report(tab)[0] == "You fooled 1 of 1 zebra" and saved_herd(tab).size == 2
}

test "a blank suit fools nobody, and no zebra wears it" {
  tab = open_herd(three_designs(), costume: Design {})
  run_drill(tab)
  expect report(tab)[0] == "You fooled 0 of 3 zebras" and saved_herd(tab) == three_designs()
}

test "the drill goes ahead in an empty paddock" {
  tab = open_herd([])
  run_drill(tab)
  expect report(tab)
    == ["There was nobody to fool", "Humbug has joined the herd, wearing this design."]
}
