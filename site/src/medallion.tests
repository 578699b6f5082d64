import test_tabs { wait }
import ./halls/masonry { at }
import ./player { click_on, open_game, percent_lit, text_of }

with test_tabs

test "the picture fills in a piece for each glint, and is named once it's whole" {
  set_time_limit(120s)
  tab = open_game()
  click_on(tab, [at(640, 520)])
  wait(2s)
  expect percent_lit(tab) == 50 and text_of(tab, "figcaption") == "What the visitor sees"
  click_on(tab, [at(900, 240), at(1400, 620)])
  wait(2s)
  expect percent_lit(tab) == 100 and text_of(tab, "figcaption") == "The Morning Star"
  tab.click("Undo")
  wait(400ms)
  expect percent_lit(tab) == 75
}
