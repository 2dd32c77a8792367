import json
import test_tabs { BrowserTab, css, open_tab, role, wait }
import ../drill/herd { Herd }
import ../helpers/designs { mark, on_each_line, ruled, upright }
import ../helpers/page {
  each_line_switch, first_visit, open_blank_suit, open_unmarked, open_with, paint, report,
  run_drill, saved_design, set, tally, verdicts,
}
import ../shapes/vector { Vector, xy }
import ../stripes/design { Design }
import ../stripes/samples

with test_tabs

// Against upright stripes that are 30 apart, these are 75%, 0% and 50% alike.
fn three_designs() -> List<Design> {
  [ruled("400,300 400,500", spacing: 40), ruled("300,400 500,400"), ruled("400,300 500,473")]
}

fn open_herd(designs: [Design], costume: Design = upright()) -> BrowserTab {
  tab = open_with(costume)
  tab.store(:local, "herd", json.encode(Herd.wearing(designs)))
  tab.set_frame_rate(4)
  tab
}

fn names(tab: BrowserTab) -> List<Text> { tab.texts(css(".shelf h3")) }

fn saved_herd(tab: BrowserTab) -> List<Design> {
  herd = json.decode<Herd>(tab.stored(:local, "herd") else panic("no herd has been saved"))
  herd.zebras.map(zebra => zebra.design)
}

test "the drill counts who's fooled, and the design joins the herd just once" {
  tab = open_herd(three_designs())
  run_drill(tab)
  expect report(tab)
    == ["You fooled 2 of 3 zebras", "Dizzy has joined the herd, wearing this design."]
  expect saved_herd(tab) == three_designs() + [upright()]

  tab.click("Trot again")
  wait(2s)
  expect report(tab)[0] == "Act natural…"
  tab.click("Skip to the end")
  wait(1s)
  expect report(tab)[0] == "You fooled 3 of 4 zebras"
  expect saved_herd(tab).size == 4
}

test "the trot ends by itself, but not if the keeper goes back to the mat" {
  set_time_limit(120s)
  tab = open_herd(three_designs()[..1])
  tab.set_reduced_motion(false)
  run_drill(tab)
  tab.click(role(:tab, "Brush"))
  wait(10s)
  expect saved_herd(tab).size == 1

  run_drill(tab)
  expect report(tab)[0] == "Act natural…"
  wait(4s)
  expect report(tab)[0] == "You fooled 1 of 1 zebra" and saved_herd(tab).size == 2
}

test "a blank suit fools nobody, and no zebra wears it" {
  tab = open_herd(three_designs(), costume: Design {})
  run_drill(tab)
  expect report(tab)[0] == "You fooled 0 of 3 zebras" and saved_herd(tab) == three_designs()
}

test "the drill goes ahead in an empty paddock" {
  tab = open_herd([])
  run_drill(tab)
  expect report(tab)
    == ["There was nobody to fool", "Humbug has joined the herd, wearing this design."]
}

test "each zebra's card says how alike it found the costume" {
  tab = open_herd(three_designs())
  run_drill(tab)
  expect names(tab) == ["Humbug", "Barcode", "Half-done", "Dizzy"]
  expect verdicts(tab)
    == ["75% alike, fooled", "0% alike, not fooled", "50% alike, fooled", "Just arrived"]
}

// A drawing on a canvas. `corner` is where the cloth's 0,0 is, and `scale` is the size of its
// pixels.
data Figure { canvas: Text, corner: Vector, scale: Vector }

fn on_card(tab: BrowserTab, name: Str) -> Figure {
  canvas = role(:img, "{name}'s stripes")
  Figure {
    canvas,
    corner: Vector {},
    scale: xy(1.0, 1.0) * (tab.bounding_box(canvas).width / 1000.0),
  }
}

// The paddock is 640 high. At the end of a drill, the keeper stands 480 from its right edge.
fn in_paddock(tab: BrowserTab, behind_keeper: F64, ground: F64, size: Vector) -> Figure {
  box = tab.bounding_box(css("#paddock"))
  zoom = box.height / 640.0
  feet = xy(box.width / zoom - 480.0 - behind_keeper, ground)
  Figure {
    canvas: css("#paddock"),
    corner: (feet - xy(480.0 * size.x, 764.0 * size.y)) * zoom,
    scale: size * zoom,
  }
}

fn is_dark_at(tab: BrowserTab, figure: Figure, place: Vector) -> Bool {
  Figure { canvas, corner, scale } = figure
  tab.color_at(canvas, corner.x + place.x * scale.x, corner.y + place.y * scale.y).r < 110
}

// Counts the changes between light and dark, across the flank and then down it. With stripes that
// are 48 apart, each line goes from the middle of one to the middle of the next but one.
fn edges_on(tab: BrowserTab, figure: Figure) -> List<Int> {
  [xy(97.0, 0.0), xy(0.0, 97.0)].map(span => {
    places = List.filled_by(16, at => xy(400.0, 400.0) + span * (F64(at) / 15.0))
    are_dark = places.map(place => is_dark_at(tab, figure, place))
    List.filled_by(15, at => are_dark[at] != are_dark[at + 1]).count(differs => differs)
  })
}

fn broad_upright() -> Design { upright(spacing: 48) }
fn broad_level() -> Design { ruled("300,400 400,400 500,400", spacing: 48) }

test "each card shows its zebra's own design" {
  tab = open_herd([broad_upright(), broad_level()])
  tab.resize(1280, 800, pixel_ratio: 2.0)
  run_drill(tab)
  expect edges_on(tab, on_card(tab, "Humbug")) == [4, 0]
  expect edges_on(tab, on_card(tab, "Barcode")) == [0, 4]
}

test "in the paddock, the keeper wears the new design and the zebra an earlier one" {
  tab = open_herd([broad_upright()], costume: broad_level())
  run_drill(tab)
  expect edges_on(tab, in_paddock(tab, 0.0, 620.0, xy(0.4, 0.4))) == [0, 4]

  // This zebra isn't fooled, so it stays where it was, and faces left.
  expect edges_on(tab, in_paddock(tab, 420.0, 416.0, xy(-0.36, 0.36))) == [4, 0]
}

test "only the newest six of a large herd watch, and the rest are kept" {
  tab = open_herd(List.filled_by(7, at => ruled("400,300 400,500", spacing: 40 + at)))
  run_drill(tab)
  expect report(tab)[0] == "You fooled 6 of 6 zebras" and saved_herd(tab).size == 8
  expect verdicts(tab)[..2] == ["", "73% alike, fooled"]
  expect tab.is_visible("The newest 6 zebras come out to watch.")
}

test "a zebra's design can be tried on, and taken off again" {
  tab = open_herd(three_designs())
  run_drill(tab)
  tab.click("Try on Barcode's stripes")
  expect saved_design(tab) == three_designs()[1]
  tab.click("Undo")
  expect saved_design(tab) == upright()
}

test "trying on a zebra's design during the trot doesn't lose the keeper's own" {
  tab = open_herd(three_designs())
  tab.set_reduced_motion(false)
  run_drill(tab)
  tab.click("Try on Barcode's stripes")
  expect tab.is_visible("Dizzy has joined the herd, wearing your design.")
  tab.reload()
  expect saved_design(tab) == three_designs()[1]
  expect saved_herd(tab) == three_designs() + [upright()]
}

type Stage = lining_up | trotting | finished | newcomer_sent_away

test "whenever a zebra's design is tried on, the keeper's own can be worn again at the next visit" {
  set_time_limit(120s)
  tab = open_herd([broad_level()])
  tab.set_reduced_motion(false)
  tab.click(role(:tab, "Trot"))
  stage = each(Stage.all)
  if stage != :lining_up { wait(1s) }
  if stage is :finished | :newcomer_sent_away { tab.click("Skip to the end") }
  if stage == :newcomer_sent_away { tab.click("Send Barcode to another zoo") }
  tab.click("Try on Humbug's stripes")

  tab.reload()
  tab.click(role(:tab, "Trot"))
  expect saved_design(tab) == broad_level() and tab.count(css(".shelf li")) == 2
  tab.click("Try on {names(tab)[1]}'s stripes")
  expect saved_design(tab) == upright()
}

test "a zebra that's sent away can be brought back" {
  tab = open_herd(three_designs())
  run_drill(tab)
  tab.click("Send Barcode to another zoo")
  expect names(tab) == ["Humbug", "Half-done", "Dizzy"]
  tab.click("Bring back")
  expect saved_herd(tab) == three_designs() + [upright()]
}

test "two tabs that run their drills together both add to the herd" {
  first = open_herd(three_designs()[..1])
  second = open_tab("/")
  second.set_frame_rate(4)
  second.click(role(:tab, "Trot"))
  wait(1s)
  set(first, "Spacing", "20")
  run_drill(first)
  wait(3s)
  expect saved_herd(first).size == 3 and saved_herd(first).has(upright())
}

// The browser encodes a photo in real time, while the test's clock skips any wait that has no timer
// in it. So this looks again and again, which takes about a real millisecond each time.
fn wait_for_download(tab: BrowserTab) {
  for _ in 0..20_000 {
    if not tab.downloads().is_empty() { return }
    wait(1ms)
  }
}

// The larger photo is slow enough to encode that it's seldom there at the first look.
test "a photo of the drill can be saved" {
  set_time_limit(120s)
  tab = open_herd(three_designs()[..1])
  if each(false, true) { tab.resize(2000, 1200, pixel_ratio: 2.0) }
  run_drill(tab)
  tab.click("Take a photo")
  wait_for_download(tab)
  expect tab.downloads().size == 1
  photo = copy tab.downloads()[0]
  expect photo.name == "escape-drill.png" and photo.body[1..4] == "PNG".bytes
}

test "every step fits a phone" {
  tab = open_herd(three_designs()[..2])
  tab.resize(360, 740)
  for step in ["Brush", "Seams", "Trot"] {
    tab.click(role(:tab, step))
    wait(2s)
    expect not tab.overflows_horizontally(css("html"))
  }
}

// The keeper goes 290 a second, and the zebras speak up when the keeper is at 460, 1080 and 1700.
test "each zebra has its say as the keeper comes by" {
  set_time_limit(120s)
  tab = open_herd(three_designs())
  run_drill(tab)
  tab.click("Trot again")
  wait(1s)
  expect tab.texts(css(".report .sr-only")).is_empty()
  for remark in [
    "Humbug says: Morning, cousin!",
    "Barcode says: Who let the horse in?",
    "Half-done says: Wait for me!",
  ] {
    wait(2s)
    expect tab.texts(css(".report .sr-only")) == [remark]
  }
}

// The page saved these before it had a switch for a stripe on each line.
const old_design: [u8] = embed "../old_saves/design.json"
const old_herd: [u8] = embed "../old_saves/herd.json"

test "a design and a herd that an earlier page saved still open, whole" {
  set_time_limit(120s)
  tab = open_herd([])
  tab.store(:local, "design", old_design.utf8_lossy())
  tab.store(:local, "herd", old_herd.utf8_lossy())
  tab.reload()
  expect tab.is_visible("80 stripes, 7 forks") and not tab.is_checked(each_line_switch)

  run_drill(tab)
  expect names(tab) == ["Humbug", "Barcode", "Half-done", "Dizzy", "Domino"]
  tab.click("Try on Domino's stripes")
  expect tab.is_visible("62 stripes, 10 forks")
  expect saved_herd(tab)
    == [samples.plains, samples.grevys, samples.quagga, samples.whorl, samples.starter]
}

test "a zebra wears the switch for a stripe on each line, and Try on brings it back" {
  set_time_limit(120s)
  tab = first_visit()
  tab.set_frame_rate(4)
  tab.click(each_line_switch)
  run_drill(tab)
  expect report(tab)[1] == "Domino has joined the herd, wearing this design."
  expect saved_herd(tab).map(design => design.style.stripes_each_line)
    == [false, false, false, false, true]

  tab.click("Try on Dizzy's stripes")
  expect not tab.is_checked(each_line_switch)
  expect tally(tab).starts_with("44 stripes")
  run_drill(tab)
  tab.click("Try on Domino's stripes")
  expect tab.is_checked(each_line_switch) and tab.is_visible("61 stripes, 5 forks")
  expect saved_design(tab) == on_each_line(samples.starter)
}

test "designs that differ only by that switch are worn by different zebras, with their own stripes" {
  set_time_limit(120s)
  marks = broad_upright().marks + [mark(:direction, "277,350 277,400 277,450")]
  design = Design { ..broad_upright(), marks }
  tab = open_herd([design], costume: on_each_line(design))
  tab.resize(1280, 800, pixel_ratio: 2.0)
  run_drill(tab)
  costume = in_paddock(tab, 0.0, 620.0, xy(0.4, 0.4))
  figures = [on_card(tab, "Humbug"), on_card(tab, "Barcode"), costume]
  expect figures.map(figure => is_dark_at(tab, figure, xy(277.0, 400.0))) == [false, true, true]
}

test "neither the trot nor Try on gives a zebra a design that has no Direction line" {
  set_time_limit(120s)
  tab = open_blank_suit()
  paint(tab, "Plain", "40", "300,330 500,330")
  run_drill(tab)
  tab.click("Try on Dizzy's stripes")
  expect tally(tab) == "44 stripes, 9 forks"
  run_drill(tab)
  expect names(tab) == ["Humbug", "Barcode", "Half-done", "Dizzy"]
}

test "Bring back does nothing once another zebra wears that design" {
  set_time_limit(120s)
  tab = open_unmarked()
  tab.set_frame_rate(4)
  run_drill(tab)
  tab.click("Try on Dizzy's stripes")
  tab.set_reduced_motion(false)
  run_drill(tab)
  tab.click("Send Dizzy to another zoo")
  tab.click("Skip to the end")
  herd = names(tab)
  expect herd == ["Humbug", "Barcode", "Half-done", "Domino", "Pinstripe"]
  tab.click("Bring back")
  expect names(tab) == herd
}
