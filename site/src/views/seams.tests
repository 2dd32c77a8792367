import test_tabs { BrowserTab, css, role }
import ../shapes/curves { is_inside, points }
import ../helpers { color, inks, on_screen, open_with, upright }

with test_tabs

// The stripes are at x = 400 ± 30.8 n, and each is about 8 wide on either side. So the seam from
// the flank (x = 420) to the chest (x = 743) has those from 431 to 739, and the one from the flank
// to the buttock (x = 111) has those from 400 down to 123.
test "each seam lists the stripes that cross it" {
  tab = open_with(upright())
  tab.click(role(:tab, "Seams"))
  expect tab.texts(css(".seams li")) == [
    "Hood to shoulders 1 pair",
    "Shoulders to rump 3 pairs",
    "Shoulders to front leg 11 pairs",
    "Front leg to back leg 3 pairs",
    "Rump to back leg 10 pairs",
  ]

  expect tab.texts(css("h2")) == ["28 matched pairs"]
}

test "a blank suit has nothing to match" {
  tab = open_with(upright())
  tab.click("Blank suit")
  tab.click(role(:tab, "Seams"))
  expect tab.texts(css("h2")) == ["0 matched pairs"]
  expect tab.is_visible("No stripe reaches a seam yet. Brush some onto the suit first.")
}

// A thread is tied to a stitch, which may be a little to one side of its stripe's middle.
fn has_thread(tab: BrowserTab, x: F64) -> Bool {
  [x - 1.5, x, x + 1.5].any(near => color(tab, near, 422.0).a > 100)
}

// Pulled apart, the rump moves by -84,-28 and the back leg by -84,30.
test "a stripe is on both parts, with a thread between, and pointing colors just that one" {
  tab = open_with(upright())
  tab.click(role(:tab, "Seams"))
  expect inks(tab, "193,350 208,350 224,350 193,490 208,490 224,490") == "#.##.#"
  expect has_thread(tab, 193.0) and not has_thread(tab, 208.0)

  at = on_screen(tab, xy(193.0, 350.0))
  tab.point_at(css(".sheet canvas"), at.x, at.y)
  expect inks(tab, "193,350 208,350 224,350 193,490 208,490 224,490") == "?.#?.#"
}

test "choosing a seam colors the stripes that cross it, and the parts can be put back together" {
  tab = open_with(upright())
  tab.click(role(:tab, "Seams"))
  tab.type("Pull apart", "0")
  tab.click("Rump to back leg 10 pairs")
  expect inks(tab, "277,350 277,480 554,350") == "??#"
  tab.click("Rump to back leg 10 pairs")
  expect inks(tab, "277,350 277,480 554,350") == "###"
}

test "the saved pattern has each part, with its stripes" {
  tab = open_with(upright())
  tab.click(role(:tab, "Seams"))
  tab.click("Save the pattern")
  [file] = tab.downloads() else panic("there should be one download")
  paths = file.text()
    .lines()
    .filter_map(
      line => line.strip_prefix(`<path class="stripes" d="M`)
        ?.strip_suffix(`Z"/>`)
        .map(path => "{path}")
    )
  expect file.name == "zebra-suit.svg" and paths.size == 5

  rump = paths[2].split_text("ZM").list().map(band => points(band))
  expect rump.count(band => is_inside(xy(277.0, 350.0), band)) == 1
  expect rump.count(band => is_inside(xy(292.0, 350.0), band)) == 0
}
