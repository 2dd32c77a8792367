import test_tabs { BrowserTab, css, open_tab, role }
import ../cutting/plan { Piece, Side }
import ../helpers/designs { upright }
import ../helpers/page { each_line_switch, open_broad_with, open_with, saved_design, set, stroke }
import ../helpers/printouts { is_inked, paths_in }
import ../shapes/vector { xy }
import ../stripes/samples

with test_tabs

fn open_cut() -> BrowserTab {
  tab = open_tab("/")
  tab.click(role(:tab, "Cut"))
  tab
}

fn amounts(tab: BrowserTab) -> List<Text> {
  ["Face height", "Seam allowance", "Cloth width"].map(setting => tab.value(setting))
}

fn figures(tab: BrowserTab) -> List<Text> { tab.texts(css(".figures dd")) }

test "the suit scales with the face height" {
  tab = open_cut()
  expect amounts(tab) == ["150", "15", "150"]
  expect tab.texts(css(".setting .input")) == ["cm", "mm", "cm"]
  expect figures(tab)[..2] == ["227 cm", "300 cm"]
  set(tab, "Face height", "100")
  expect figures(tab)[..2] == ["152 cm", "200 cm"]
}

test "a setting is a whole number in its range" {
  set_time_limit(120s)
  tab = open_cut()
  for (setting, low, high) in [
    ("Face height", 90, 180), ("Seam allowance", 10, 30), ("Cloth width", 110, 180),
  ] {
    for (entered, kept) in [(low, low), (low - 1, low), (high, high), (high + 1, high)] {
      set(tab, setting, "{entered}")
      expect tab.value(setting) == "{kept}"
    }
  }

  expect tab.is_visible("Cloth width has to be from 110 to 180 cm.")
  for entered in ["120.5", ""] { set(tab, "Face height", entered) }
  tab.reload()
  tab.click(role(:tab, "Cut"))
  expect amounts(tab) == ["180", "30", "180"]
}

test "the settings outlast a reload, and Try on leaves them alone" {
  tab = open_with(samples.starter)
  tab.click(role(:tab, "Cut"))
  set(tab, "Face height", "120")
  tab.click(role(:tab, "Brush"))
  expect tab.is_disabled("Undo") and tab.is_visible("62 stripes, 10 forks")
  tab.click(role(:tab, "Trot"))
  tab.click("Try on Dizzy's stripes")
  tab.reload()
  tab.click(role(:tab, "Trot"))
  tab.click("Cut it out")
  expect amounts(tab) == ["120", "15", "150"] and saved_design(tab) == samples.whorl
}

test "Undo takes back a stroke, and not a setting" {
  tab = open_with(upright())
  stroke(tab, "200,300 300,400")
  tab.click(role(:tab, "Cut"))
  set(tab, "Seam allowance", "20")
  tab.click(role(:tab, "Brush"))
  tab.click("Undo")
  tab.click(role(:tab, "Cut"))
  expect amounts(tab) == ["150", "20", "150"] and saved_design(tab) == upright()
}

test "two tabs keep each other's settings" {
  (first, second) = (open_cut(), open_cut())
  set(first, "Face height", "120")
  set(second, "Cloth width", "140")
  expect amounts(first) == ["120", "15", "140"] and amounts(second) == amounts(first)
}

fn saved_file(tab: BrowserTab) -> Text {
  tab.click("Save for printing")
  file = tab.downloads().last() else panic("there should be a download")
  expect file.name == "zebra-suit-cloth.svg"
  file.text()
}

test "the saved file is the cloth that the page says to buy" {
  tab = open_cut()
  meters = figures(tab)[2].strip_suffix(" m")?.to_float() else panic("that isn't a length")
  length = (meters * 1000.0).round()
  file = saved_file(tab)
  expect length <= 9000.0
  expect file.contains("width=\"1500mm\" height=\"{length}mm\" viewBox=\"0 0 1500 {length}\"")
  expect not paths_in(file, "stripes").is_empty()

  tab.reload()
  tab.click(role(:tab, "Cut"))
  expect saved_file(tab) == file
}

test "a piece that's too wide is named, and nothing can be saved until the cloth will do" {
  tab = open_cut()
  set(tab, "Face height", "165")
  set(tab, "Seam allowance", "20")
  set(tab, "Cloth width", "154")
  expect tab.texts(css(".alert"))
    == ["The rump is too wide for this cloth. It needs cloth of 155 cm."]
  expect tab.is_disabled("Save for printing") and figures(tab) == ["250 cm", "330 cm"]
  expect tab.count(css(".piece")) == 0

  set(tab, "Cloth width", "155")
  expect tab.count(css(".alert")) == 0 and figures(tab).size == 3
  expect tab.count(css(".piece")) == 10
  expect saved_file(tab).contains(`width="1550mm"`)
}

test "a blank suit can be saved" {
  tab = open_tab("/")
  tab.click("Blank suit")
  tab.click(role(:tab, "Cut"))
  file = saved_file(tab)
  expect paths_in(file, "stripes").is_empty() and file.contains(">Rump, far side</text>")
}

test "the cloth that's shown is the one that's saved" {
  tab = open_cut()
  file = saved_file(tab)
  expect tab.count(css("#whole-cloth .face-hole")) == 1
  for nth in 1..=10 {
    for shape in ["cutting-line", "stripes", "notches"] {
      drawn = tab.attribute(css("#whole-cloth .piece:nth-of-type({nth}) .{shape}"), "d")
        else panic("each piece has those")
      expect file.lines().count(line => line.contains("class=\"{shape}\"") and line.contains(drawn))
        == 1
    }
  }
}

fn close_up_words(tab: BrowserTab) -> List<Text> { tab.texts(css("#close-up text")) }

test "any piece can be seen close up, by the keyboard or by pointing" {
  tab = open_cut()
  expect close_up_words(tab) == ["Shoulders, near side", "B", "A", "C"]
  expect tab.count(css("#close-up .face-hole")) == 1
  tab.focus("Piece to see close up")
  tab.press("down")
  expect close_up_words(tab) == ["Shoulders, far side", "G", "F", "H"]
  expect tab.count(css("#close-up .face-hole")) == 0

  tab.click(css("#whole-cloth .piece:nth-of-type(6)"))
  expect close_up_words(tab) == ["Rump, far side", "K", "G"]
  expect tab.attribute(css("#close-up .stripes"), "d")
    == tab.attribute(css(".picked .stripes"), "d")
}

test "the keyboard alone can reach Cut, change a setting and save" {
  tab = open_tab("/")
  tab.focus(role(:tab, "Brush"))
  tab.press("end")
  while not tab.is_focused("Cloth width") { tab.press("tab") }
  for key in ["up", "tab", "enter"] { tab.press(key) }
  expect tab.downloads()[0].text().contains(`width="1510mm"`)
}

test "the step fits a phone, with all four tabs in sight" {
  tab = open_cut()
  tab.resize(320, 640)
  expect not tab.overflows_horizontally(css("html"))
  expect not tab.overflows_horizontally(css("[role=tablist]"))
  for picture in ["#whole-cloth", "#close-up"] {
    box = tab.bounding_box(css(picture))
    expect box.width > 40.0 and box.x + box.width <= 320.0
  }
}

test "a setting that was just typed is in the file that's saved" {
  tab = open_cut()
  tab.type("Cloth width", "160")
  expect saved_file(tab).contains(`width="1600mm"`)
}

test "with a stripe on each line, the rump's line has one on both sides of the cloth" {
  set_time_limit(120s)
  (tab, is_on) = (open_tab("/"), each(false, true))
  if is_on { tab.click(each_line_switch) }
  tab.click(role(:tab, "Cut"))
  file = saved_file(tab)
  for side in Side.all {
    expect is_inked(file, Piece { part: :rump, side }, xy(296.0, 391.0)) == is_on
  }

  drawn = tab.attribute(css("#close-up .stripes"), "d") else panic("a piece is shown close up")
  expect file.contains(drawn)
}

test "a broad stripe's tight turn is printed solid on both back legs" {
  set_time_limit(120s)
  tab = open_broad_with("340,460 320,490 300,520")
  tab.click(role(:tab, "Cut"))
  file = saved_file(tab)
  for side in Side.all {
    expect is_inked(file, Piece { part: :back_leg, side }, xy(226.0, 470.0))
  }
}
