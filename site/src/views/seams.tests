import test_tabs { BrowserTab, TestColor, css, role }
import ../helpers/coats { middle_of }
import ../helpers/designs { upright }
import ../helpers/page {
  color, each_line_switch, inks, on_screen, open_broad_with, open_with, paint, saved_design, set,
  stroke,
}
import ../rules/stripe { Stripe }
import ../shapes/curves { distance_to_line, is_inside, points }
import ../shapes/suit { Part }
import ../stripes/grow { coat_for }
import ../stripes/guide { depth_at }
import ../stripes/samples

with test_tabs

// The stripes are at x = 400 ± 30.8 n, and each is about 8 wide on either side. So the seam from
// the flank (x = 420) to the chest (x = 743) has those from 431 to 739, and the one from the flank
// to the buttock (x = 111) has those from 400 down to 123.
test "each seam lists the stripes that cross it" {
  tab = open_with(upright())
  tab.click(role(:tab, "Seams"))
  expect tab.texts(css(".seams li")) == [
    "Hood to shoulders 1 pair",
    "Shoulders to rump 3 pairs",
    "Shoulders to front leg 11 pairs",
    "Front leg to back leg 3 pairs",
    "Rump to back leg 10 pairs",
  ]

  expect tab.texts(css("h2")) == ["28 matched pairs"]
}

test "a blank suit has nothing to match" {
  tab = open_with(upright())
  tab.click("Blank suit")
  tab.click(role(:tab, "Seams"))
  expect tab.texts(css("h2")) == ["0 matched pairs"]
  expect tab.is_visible("No stripe reaches a seam yet. Brush some onto the suit first.")
}

// A thread is tied to a stitch, which may be a little to one side of its stripe's middle.
fn has_thread(tab: BrowserTab, x: F64, y: F64 = 422.0) -> Bool {
  [x - 1.5, x, x + 1.5].any(near => color(tab, near, y).a > 100)
}

// Pulled apart, the rump moves by -84,-28 and the back leg by -84,30.
test "a stripe is on both parts, with a thread between, and pointing colors just that one" {
  tab = open_with(upright())
  tab.click(role(:tab, "Seams"))
  expect inks(tab, "193,350 208,350 224,350 193,490 208,490 224,490") == "#.##.#"
  expect has_thread(tab, 193.0) and not has_thread(tab, 208.0)

  at = on_screen(tab, xy(193.0, 350.0))
  tab.point_at(css(".sheet canvas"), at.x, at.y)
  expect inks(tab, "193,350 208,350 224,350 193,490 208,490 224,490") == "?.#?.#"
}

test "choosing a seam colors the stripes that cross it, and the parts can be put back together" {
  tab = open_with(upright())
  tab.click(role(:tab, "Seams"))
  tab.type("Pull apart", "0")
  tab.click("Rump to back leg 10 pairs")
  expect inks(tab, "277,350 277,480 554,350") == "??#"
  tab.click("Rump to back leg 10 pairs")
  expect inks(tab, "277,350 277,480 554,350") == "###"
}

// The last seam's ten pairs run from x = 400 to the left, so the sixth from the end is at x = 277.
test "one stripe can be followed across its seam with the keyboard" {
  tab = open_with(upright())
  tab.click(role(:tab, "Seams"))
  tab.click("Shoulders to front leg 11 pairs")
  tab.focus("Follow a pair")
  tab.press("end")
  for _ in 0..5 { tab.press("left") }
  expect inks(tab, "193,350 208,350 224,350 193,490 208,490 224,490") == "?.#?.#"
  expect tab.count(css(".seams [aria-pressed=true]")) == 0
}

fn saved_bands(tab: BrowserTab, part: Part) -> List<List<Vector>> {
  tab.click("Save the pattern")
  [file] = tab.downloads() else panic("there should be one download")
  paths = file.text()
    .lines()
    .filter_map(
      line => line.strip_prefix(`<path class="stripes" d="M`)
        ?.strip_suffix(`Z"/>`)
        .map(path => "{path}")
    )
  expect file.name == "zebra-suit.svg" and paths.size == 5

  paths[Int(part)].split_text("ZM").list().map(band => points(band))
}

test "the saved pattern has each part, with its stripes" {
  tab = open_with(upright())
  tab.click(role(:tab, "Seams"))
  rump = saved_bands(tab, :rump)
  expect rump.count(band => is_inside(xy(277.0, 350.0), band)) == 1
  expect rump.count(band => is_inside(xy(292.0, 350.0), band)) == 0
}

test "with a stripe on each line, the rump's line has one in the parts and the saved pattern" {
  (tab, is_on) = (open_with(samples.starter), each(false, true))
  if is_on { tab.click(each_line_switch) }
  tab.click(role(:tab, "Seams"))
  expect inks(tab, "212,363") == if is_on { "#" } else { "." }
  expect saved_bands(tab, :rump).any(band => is_inside(xy(296.0, 391.0), band)) == is_on
}

// Goes to the Seams step, and reads each seam's count.
fn pair_counts(tab: BrowserTab) -> List<Int> {
  tab.click(role(:tab, "Seams"))
  tab.texts(css(".seams b")).map(count => count.cut(' ').0.to_int() else panic("not a count"))
}

// Barcode's stripes, which along the flank are only a pixel or two wide.
fn open_thin_barcode() -> BrowserTab {
  tab = open_with(samples.grevys)
  paint(tab, "Fine", "40", "150,420 700,440")
  set(tab, "Boldness", "25")
  tab
}

test "the suit of a first visit has 27 pairs" {
  tab = open_with(samples.starter)
  expect tab.is_visible("62 stripes, 10 forks")
  expect pair_counts(tab) == [5, 3, 11, 3, 5]
}

test "thin stripes make as many pairs as bold ones" {
  tab = open_thin_barcode()
  expect tab.is_visible("100 stripes, 17 forks")
  expect pair_counts(tab) == [4, 6, 25, 3, 15]
  expect tab.texts(css("h2")) == ["53 matched pairs"]

  tab.click(role(:tab, "Brush"))
  set(tab, "Boldness", "50")
  expect pair_counts(tab)[1..] == [6, 25, 3, 15]
}

// Pulled apart, the middle of a thread is 23 to the left of where it crossed the chest, and 84 to
// the left of where it crossed the haunch.
test "thin stripes have threads" {
  tab = open_thin_barcode()
  tab.click(role(:tab, "Seams"))
  expect has_thread(tab, 480.0 - 23.0, y: 449.0) and not has_thread(tab, 486.0 - 23.0, y: 449.0)
  expect has_thread(tab, 568.0 - 23.0, y: 449.0)
  expect has_thread(tab, 354.0 - 84.0, y: 432.0)
}

// Looks at the stripe where it's widest, away from the suit's outline and from any thread or fork.
fn is_colored(tab: BrowserTab, stripe: Stripe) -> Bool {
  in_plain_view = stripe.dabs.filter(dab => {
    place = Vector.of(dab.ink.center)
    dab.host is none and depth_at(place) > 2.0 and suit.distance_to_seam(place) > 6.0
  })

  widest = in_plain_view.max_by(dab => dab.ink.radius) else return false
  place = Vector.of(widest.ink.center)
  TestColor { r, b, .. } = color(tab, place.x, place.y)
  Int(r) - Int(b) > 60
}

test "choosing a seam colors all of its thin stripes, and no others" {
  set_time_limit(120s)
  tab = open_thin_barcode()
  stripes = coat_for(saved_design(tab)).stripes
  tab.click(role(:tab, "Seams"))
  tab.type("Pull apart", "0")
  tab.click(css(".seams li:nth-child(3) button"))
  colored = stripes.filter(stripe => is_colored(tab, stripe))
  expect colored.size == 25

  chest = suit.seams[2].stitches.map(Vector.of)
  for stripe in colored {
    expect middle_of(stripe.dabs).any(center => distance_to_line(center, chest) < 2.5)
  }
}

test "the keyboard picks out each stripe that has a thread, one at a time" {
  set_time_limit(120s)
  design = upright(spacing: 48)
  coat = coat_for(design)
  var unseen = Layout.of(coat).seams.flat_map(paired => paired.pairs.map(pair => pair.stripe))
  tab = open_with(design)
  tab.click(role(:tab, "Seams"))
  tab.type("Pull apart", "0")
  tab.focus("Follow a pair")
  expect unseen.size > 10 and not coat.stripes.any(stripe => is_colored(tab, stripe))
  while not unseen.is_empty() {
    tab.press("right")
    [number] = List
        .filled_by(coat.stripes.size, at => at)
        .filter(at => is_colored(tab, coat.stripes[at]))
      else panic("one stripe should be colored")
    _ = unseen.remove(unseen.find(number) else panic("that stripe has no other thread"))
  }
}

test "a seam under a plain area has no pairs" {
  tab = open_thin_barcode()
  paint(tab, "Plain", "56", "430,445 750,420")
  expect pair_counts(tab)[2..] == [0, 0, 11]
  expect not has_thread(tab, 480.0 - 23.0, y: 449.0)
}

test "thin upright stripes all make pairs" {
  tab = open_with(samples.starter)
  tab.click("Blank suit")
  set(tab, "Spacing", "18")
  set(tab, "Boldness", "25")
  set(tab, "Waviness", "0")
  stroke(tab, "410,300 410,400 410,500")
  paint(tab, "Fine", "56", "430,440 740,420")
  expect pair_counts(tab)[2] == 19
  expect has_thread(tab, 432.0 - 23.0, y: 441.0) and has_thread(tab, 459.0 - 23.0, y: 445.0)
}

test "a broad stripe that turns tightly on a seam is one pair, and all of it can be pointed at" {
  tab = open_broad_with("300,400 290,410 280,420")
  expect pair_counts(tab)[4] == 2 and tab.texts(css("h2")) == ["16 matched pairs"]
  tab.type("Pull apart", "0")
  expect inks(tab, "270,415") == "#"
  for place in points("278,422 282,422 290,423") {
    at = on_screen(tab, place)
    tab.point_at(css(".sheet canvas"), at.x, at.y)
    expect inks(tab, "270,415") == "?"
  }
}

test "a broad stripe has no hole at a tight turn, on the suit, its parts or the saved pattern" {
  tab = open_broad_with("340,460 320,490 300,520")
  expect inks(tab, "226,470") == "#" and tab.is_visible("36 stripes, 1 fork")
  tab.click(role(:tab, "Seams"))
  tab.type("Pull apart", "0")
  expect inks(tab, "226,470") == "#"
  expect saved_bands(tab, :back_leg).any(band => is_inside(xy(226.0, 470.0), band))
}
