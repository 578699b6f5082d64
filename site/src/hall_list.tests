import test_tabs { BrowserTab, css, open_blank_tab, wait }
import time { Date }
import ./halls/masonry { at }
import ./halls/nightly
import ./player { click_on, color_at, open_game, open_on_a_phone, tap_on, text_of, visit }
import ./samples { long_way, tonight }

with test_tabs

test "another hall starts afresh, with its own patches and candle" {
  set_time_limit(120s)
  tab = open_game()
  click_on(tab, [at(640, 520)])
  tab.click("The Crypt")
  wait(400ms)
  expect text_of(tab, "h2") == "The Crypt" and tab.attribute("The Crypt", "aria-current") == "true"
  expect text_of(tab, "dd") == "0 of 6 | 0.00 m | 28.50 m" and tab.is_disabled("Undo")
  expect color_at(tab, at(130, 740)).b > 200 and color_at(tab, at(400, 520)).b < 150
}

test "choosing the hall that's open keeps the walk" {
  set_time_limit(120s)
  tab = open_game()
  click_on(tab, [at(640, 520)])
  tab.click("The Porch")
  expect text_of(tab, "#walked") == "5.00 m"
}

test "the page says when columns hide patches from the visitor, until they change seats" {
  set_time_limit(120s)
  tab = open_game()
  tab.click("The Apse")
  expect text_of(tab, ".progress")
    == "The visitor can't see 2 patches from this seat. Click another seat."
  click_on(tab, [at(1250, 520)])
  expect text_of(tab, ".progress") == "Click the floor to walk there, or drag from the candle."
  expect text_of(tab, "#walked") == "0.00 m"
}

test "tonight's hall follows the player's own calendar, and can be completed" {
  set_time_limit(120s)

  // The test's clock starts at 09:00 UTC on March 1, when it's still February in Hawaii.
  tab = open_blank_tab()
  tab.set_time_zone("Pacific/Honolulu")
  tab.visit("/")
  tab.set_frame_rate(5)
  tab.click("Tonight's hall")
  expect text_of(tab, "h2") == "The Hall of 2027-02-28"
  hall = nightly.level(Date { year: 2027, month: 2, day: 28 }).hall
  click_on(tab, hall.known_route.corners)
  expect text_of(tab, "figcaption") == "Tonight's Rose"
  expect tab.count(css("nav button:last-child .is-lit")) == 3

  tab.hide()
  wait(2h)
  tab.show()
  tab.click("Tonight's hall")
  expect text_of(tab, "h2") == "The Hall of 2027-03-01"
  expect text_of(tab, "#best") == "No complete walk yet"
}

fn flames_of_the_moon(tab: BrowserTab) -> Int { tab.count(css("nav button:last-child .is-lit")) }

fn complete_tonights_hall(tab: BrowserTab) {
  tab.click("Tonight's hall")
  tab.click("Known walk")
  tap_on(tab, nightly.level(tonight).hall.known_route.corners)
}

test "after a new load, the moon has tonight's flames and walk, and on the next day neither" {
  set_time_limit(120s)
  tab = open_on_a_phone()
  complete_tonights_hall(tab)
  visit(tab, "/")
  expect text_of(tab, "h2") == "The Porch" and flames_of_the_moon(tab) == 3
  tab.click("Tonight's hall")
  expect text_of(tab, ".progress") == "Complete, and as short as the known walk."

  tab.hide()
  wait(24h)
  tab.show()
  tab.reload()
  wait(400ms)
  expect flames_of_the_moon(tab) == 0
  tab.click("Tonight's hall")
  expect text_of(tab, "h2, #walked") == "The Hall of 2027-03-02 | 0.00 m"
}

fn flames_of_each_hall(tab: BrowserTab) -> List<Int> {
  List.filled_by(9, i => tab.count(css("nav button:nth-child({i + 1}) .is-lit")))
}

test "every tab shows the flames that have been earned, whichever halls it has opened" {
  set_time_limit(240s)
  (earlier, playing) = (open_game(), open_game())
  tap_on(playing, long_way)
  complete_tonights_hall(playing)
  for tab in [playing, earlier, open_game()] {
    expect flames_of_each_hall(tab) == [1, 0, 0, 0, 0, 0, 0, 0, 3]
  }
}
