import test_tabs { css, open_tab, wait }

with test_tabs

test "the first hall is drawn, with the candle burning at its door" {
  tab = open_tab("/")
  wait(100ms)
  scale = tab.bounding_box(css("#plan")).width / 1600.0
  expect tab.color_at(css("#plan"), 160.0 * scale, 520.0 * scale).g > 240
  expect tab.color_at(css("#plan"), 1300.0 * scale, 850.0 * scale).g < 60
}
