import test_tabs { css, open_tab }

test "the chart shows pale ice beside blue sea" with test_tabs {
  tab = open_tab("/")
  expect tab.color_at(css("canvas"), 570.0, 330.0).r > 200
  sea = tab.color_at(css("canvas"), 10.0, 10.0)
  expect sea.b > 2 * sea.r
}
