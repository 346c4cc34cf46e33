import test_tabs { css, open_tab, wait }

test "the island is painted in the middle of the canvas" with test_tabs {
  tab = open_tab("/")
  wait(100ms)
  box = tab.bounding_box(css("#island"))
  expect tab.color_at(css("#island"), box.width / 2.0, box.height / 2.0).a == 255
}
