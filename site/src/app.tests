import test_tabs { css, open_tab }

with test_tabs

test "a stripe runs along the starter's first direction line" {
  tab = open_tab("/")
  scale = tab.bounding_box(css("canvas")).width / 1000.0
  expect tab.color_at(css("canvas"), 516.0 * scale, 420.0 * scale).r < 70
  expect tab.color_at(css("canvas"), 530.0 * scale, 420.0 * scale).r > 200
}
