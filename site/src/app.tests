import test_tabs { css, open_tab, wait }

with test_tabs

test "the sidewalk is drawn" {
  tab = open_tab("/")
  wait(100ms)
  expect tab.color_at(css("#sidewalk"), 640.0, 450.0).a == 255
}
