import test_tabs { css, open_tab, wait }

test "a press pours coffee under the pointer" with test_tabs {
  tab = open_tab("/")
  tab.point_at(css("canvas"), 300.0, 200.0)
  tab.pointer_down()
  tab.pointer_up()
  wait(100ms)
  expect tab.color_at(css("canvas"), 300.0, 200.0).b < 120
  expect tab.color_at(css("canvas"), 200.0, 300.0).b > 220
}
