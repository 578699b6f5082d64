// Following the known walk, as a player who is stuck would.
import math { tau }
import random { Rng }
import test_tabs
import test_tabs { BrowserTab, css }
import time { Date }
import ./halls/levels { levels }
import ./halls/masonry { at }
import ./halls/nightly
import ./player { click_on, let_the_bearer_arrive, open_game, pixel, text_of }
import ./rules/geometry { Point }
import ./vector { xy }

with test_tabs

const near_the_crypts_dots = [
  at(354, 304), at(568, 143), at(1202, 273), at(1493, 411), at(1497, 784),
]

test "clicks that miss the dots by a centimeter or two still follow the known walk" {
  set_time_limit(120s)
  tab = open_game()
  tab.click("The Crypt")
  tab.click("Known walk")
  click_on(tab, near_the_crypts_dots)
  expect text_of(tab, "dd") == "6 of 6 | 21.04 m | 7.46 m"
  expect text_of(tab, ".progress") == "Complete, and as short as the known walk."
}

test "with the known walk hidden, those clicks go just where they fall" {
  set_time_limit(120s)
  tab = open_game()
  tab.click("The Crypt")
  click_on(tab, near_the_crypts_dots)
  expect text_of(tab, "#lit") == "3 of 6" and text_of(tab, "#walked") == "21.01 m"
}

// The press is up to 3 pixels off, and slips up to 3 more before it lifts.
fn press_roughly(tab: BrowserTab, point: Point, edit rng: Rng) {
  (x, y) = pixel(tab, point)
  down = xy(x, y) + vector.polar(tau * rng.float(), 3.0 * rng.float())
  up = down + vector.polar(tau * rng.float(), F64(rng.below(4)))
  tab.point_at(css("#plan"), down.x, down.y)
  tab.pointer_down()
  tab.point_at(css("#plan"), up.x, up.y)
  tab.pointer_up()
}

test "in every hall, a hand that takes the ringed seat and follows the dots matches the known walk" {
  set_time_limit(240s)
  (width, height) = each((1280, 800), (900, 640))
  var rng = random.new(width)
  tab = open_game()
  tab.resize(width, height)

  // The test's clock starts on this date.
  tonight = nightly.level(Date { year: 2027, month: 3, day: 1 })
  for level in levels + [tonight] {
    tab.click(if level.title == tonight.title { "Tonight's hall" } else { level.title })
    tab.click("Known walk")
    route = level.hall.known_route
    for point in [level.hall.room.seats[route.seat]] + route.corners {
      press_roughly(tab, point, edit rng)
    }

    let_the_bearer_arrive()
    expect text_of(tab, "h2, .progress")
      == "{level.title} | Complete, and as short as the known walk."
  }
}
