import test_tabs { css, open_tab }

with test_tabs

test "the blank suit is drawn" {
  tab = open_tab("/")
  box = tab.bounding_box(css("canvas"))
  expect tab.color_at(css("canvas"), box.width * 0.3, box.height * 0.45).r > 220
}
