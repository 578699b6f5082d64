// These read the drawing back, at places that were worked out from the rooms' measurements.
import test_tabs { BrowserTab, css, wait }
import ./halls/masonry { at }
import ./player { click_on, color_at, open_game }
import ./rules/geometry { Point }

with test_tabs

// Away from the candle, the bare floor is blue, and only a wedge makes it gold.
fn is_gold(tab: BrowserTab, point: Point) -> Bool {
  color = color_at(tab, point)
  color.r > color.b + 5
}

test "a wedge is gold between its edges, until its patch has glinted" {
  set_time_limit(120s)
  tab = open_game()

  // The Porch's last wedge covers x from 1330 to 1468 along y = 620.
  expect [1315, 1345, 1455, 1480].map(x => is_gold(tab, at(x, 620))) == [false, true, true, false]
  click_on(tab, [at(1345, 620), at(500, 600)])
  wait(2s)
  expect not is_gold(tab, at(1455, 620))
}

test "a patch brightens when it glints, and a ray runs from it to the visitor" {
  set_time_limit(120s)
  tab = open_game()
  (tile, halfway_to_visitor) = (at(420, 52), at(648, 456))
  (dark_tile, dark_floor) = (color_at(tab, tile), color_at(tab, halfway_to_visitor))
  click_on(tab, [at(305, 520)])
  expect color_at(tab, tile).g > dark_tile.g + 60
  expect color_at(tab, halfway_to_visitor).g > dark_floor.g + 50
  expect color_at(tab, at(900, 52)).g < 150
}

test "a column casts a shadow away from the candle" {
  set_time_limit(120s)
  tab = open_game()

  // Both places are 5.6 m from the door, and the first is behind the column at (520, 710).
  expect color_at(tab, at(640, 770)).r + 15 < color_at(tab, at(589, 855)).r
}

test "the candle beside the plan is as tall as the wax that's left" {
  set_time_limit(120s)
  tab = open_game()
  whole = tab.bounding_box(css(".wax")).height
  click_on(tab, [at(690, 520)])
  expect (tab.bounding_box(css(".wax")).height / whole).is_near(0.75, 0.01)
  tab.click("Short candle")
  expect (tab.bounding_box(css(".wax")).height / whole).is_near(0.55, 0.01)
}

test "the known walk has a ring around the seat that it's for" {
  set_time_limit(120s)
  tab = open_game()
  tab.click("The Apse")
  tab.click("Known walk")
  wait(400ms)
  expect color_at(tab, at(1290, 520)).g > 180 and color_at(tab, at(550, 790)).g < 150
}
