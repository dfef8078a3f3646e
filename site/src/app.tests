import test_tabs { css, open_tab }

with test_tabs

test "each mountain is drawn under its own sky" {
  tab = open_tab("/")
  morning = tab.color_at(css("canvas"), 300.0, 2.0)
  tab.click("Cinder Cone")
  expect morning.g > 150 and tab.color_at(css("canvas"), 300.0, 2.0).g < 80
}
