// Following the known walk, as a player who is stuck would.
import test_tabs
import ./halls/masonry { at }
import ./player { click_on, open_game, text_of }

with test_tabs

const near_the_crypts_dots = [
  at(354, 304), at(568, 143), at(1202, 273), at(1493, 411), at(1497, 784),
]

test "clicks that miss the dots by a centimeter or two still follow the known walk" {
  set_time_limit(120s)
  tab = open_game()
  tab.click("The Crypt")
  tab.click("Known walk")
  click_on(tab, near_the_crypts_dots)
  expect text_of(tab, "dd") == "6 of 6 | 21.04 m | 7.46 m"
  expect text_of(tab, ".progress") == "Complete, and as short as the known walk."
}

test "with the known walk hidden, those clicks go just where they fall" {
  set_time_limit(120s)
  tab = open_game()
  tab.click("The Crypt")
  click_on(tab, near_the_crypts_dots)
  expect text_of(tab, "#lit") == "3 of 6" and text_of(tab, "#walked") == "21.01 m"
}
