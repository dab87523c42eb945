import test_tabs { css, open_tab, wait }

with test_tabs

test "the octopus is painted in the middle of the page" {
  set_time_limit(120s)
  tab = open_tab("/")
  wait(100ms)
  frame = tab.bounding_box(css("canvas"))
  color = tab.color_at(css("canvas"), frame.width / 2.0, frame.height / 2.0)
  expect color.r > 180 and color.r > color.b
}
