import test_tabs { css, open_tab, wait }

with test_tabs

test "the reef is drawn in blue water" {
  tab = open_tab("/")
  wait(100ms)
  water = tab.color_at(css(".ocean"), 20.0, 300.0)
  expect water.b > water.r + 20 and water.a == 255
}
