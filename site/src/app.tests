import test_tabs
import ./halls/masonry { at }
import ./player { click_on, color_at, drag_through, open_game, text_of }

with test_tabs

test "the first hall is drawn, with the candle burning at its door" {
  tab = open_game()
  expect color_at(tab, at(160, 520)).g > 240
  expect color_at(tab, at(1300, 850)).g < 60
}

test "a click walks the candle there, and leaves a trail" {
  tab = open_game()
  expect color_at(tab, at(400, 520)).b < 150
  click_on(tab, [at(640, 520)])
  expect color_at(tab, at(640, 520)).b > 200 and color_at(tab, at(400, 520)).b > 180
  expect text_of(tab, "#lit") == "2 of 4"
}

test "a drag does too" {
  tab = open_game()
  drag_through(tab, [at(160, 520), at(600, 500), at(1040, 480)])
  expect text_of(tab, "#lit") == "4 of 4"
}
