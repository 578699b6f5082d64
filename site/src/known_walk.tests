// Following the known walk, as a player who is stuck would.
import clock { FakeClock }
import math { tau }
import random { Rng }
import test_tabs { BrowserTab, css, wait }
import time { Date }
import ./halls/levels { levels }
import ./halls/masonry { at }
import ./halls/nightly
import ./player {
  Hand, click_on, color_at, drag_through, let_the_bearer_arrive, open_game,
  open_the_apse_on_a_phone, pixel, point_at, tap_on, text_of, trace_pixels,
}
import ./rules/geometry { Point }
import ./samples { known_way, tonight }
import ./vector { xy }

with test_tabs

const near_the_crypts_dots = [
  at(354, 304), at(568, 143), at(1202, 273), at(1493, 411), at(1497, 784),
]

test "clicks that miss the dots by a centimeter or two still follow the known walk" {
  set_time_limit(120s)
  tab = open_game()
  tab.click("The Crypt")
  tab.click("Known walk")
  click_on(tab, near_the_crypts_dots)
  expect text_of(tab, "dd") == "6 of 6 | 21.04 m | 7.46 m"
  expect text_of(tab, ".progress") == "Complete, and as short as the known walk."
}

test "with the known walk hidden, clicks that miss its dots go just where they fall" {
  set_time_limit(120s)
  tab = open_game()
  tab.click("The Crypt")
  click_on(tab, near_the_crypts_dots)
  expect text_of(tab, "#lit") == "3 of 6" and text_of(tab, "#walked") == "21.01 m"
}

// The press is up to 3 pixels off, and slips up to 3 more before it lifts.
fn press_roughly(tab: BrowserTab, hand: Hand, point: Point, edit rng: Rng) {
  (x, y) = pixel(tab, point)
  down = xy(x, y) + vector.polar(tau * rng.float(), 3.0 * rng.float())
  up = down + vector.polar(tau * rng.float(), F64(rng.below(4)))
  trace_pixels(tab, hand, [down, up])
}

// Whoever takes the ringed seat and follows the dots has to match the known walk.
fn follow_the_dots_of_every_hall(hand: Hand, width: Int, height: Int) {
  var rng = random.new(width)
  tab = open_game()
  tab.resize(width, height)
  for level in levels + [nightly.level(tonight)] {
    tab.click(if level.title == nightly.title(tonight) { "Tonight's hall" } else { level.title })
    tab.click("Known walk")
    route = level.hall.known_route
    for point in [level.hall.room.seats[route.seat]] + route.corners {
      press_roughly(tab, hand, point, edit rng)
    }

    let_the_bearer_arrive()
    expect text_of(tab, "h2, .progress")
      == "{level.title} | Complete, and as short as the known walk."
  }
}

test "the dots of every hall can be followed with a mouse" {
  set_time_limit(300s)
  (width, height) = each((1280, 800), (900, 640))
  follow_the_dots_of_every_hall(:mouse, width, height)
}

test "the dots of every hall can be followed with a finger" {
  set_time_limit(300s)
  (width, height) = each((390, 800), (667, 375))
  follow_the_dots_of_every_hall(:finger, width, height)
}

test "a click in reach of a dot goes to it, as one step, and a click out of reach doesn't" {
  set_time_limit(120s)
  tab = open_game()
  tab.click("Known walk")
  click_on(tab, [at(547, 384)])
  expect text_of(tab, "#walked") == "4.24 m"
  tab.click("Undo")
  expect text_of(tab, "#walked") == "0.00 m"
  click_on(tab, [at(581, 384)])
  expect text_of(tab, "#walked") == "4.62 m"
}

test "the ring that shows where a click would go is around the dot that's in reach" {
  set_time_limit(120s)
  tab = open_game()
  tab.click("Known walk")
  above_the_dot = at(794, 251)
  point_at(tab, at(794, 290))
  wait(400ms)
  expect color_at(tab, above_the_dot).b < 110
  point_at(tab, at(794, 278))
  wait(400ms)
  expect color_at(tab, above_the_dot).b > 150
}

// The cursor starts at the door, (140, 520), and these keys take it to (540, 376), which is 4.26 m
// off.
test "Enter goes to a dot that the arrow keys have brought in reach" {
  set_time_limit(120s)
  tab = open_game()
  tab.click("Known walk")
  tab.focus(css("#plan"))
  for key in List.filled(20, "right") + List.filled(7, "up") + ["shift+up", "enter"] {
    tab.press(key)
  }

  let_the_bearer_arrive()
  expect text_of(tab, "#walked") == "4.24 m"
}

// The mouse is 19 cm from the dot at (541, 384), and reaches over 20 cm here.
test "with the mouse at rest, Enter goes where the ring is" {
  set_time_limit(120s)
  tab = open_game()
  tab.resize(1280, 800)
  for length in ["4.24 m", "4.42 m"] {
    tab.click("Known walk")
    tab.focus(css("#plan"))
    point_at(tab, at(560, 384))
    wait(400ms)
    expect (color_at(tab, at(541, 375)).b > 150) == (length == "4.24 m")
    tab.press("enter")
    let_the_bearer_arrive()
    expect text_of(tab, "#walked") == length
    tab.click("Start over")
  }
}

test "a corner that's on a dot can be dragged 4 pixels off it" {
  set_time_limit(120s)
  tab = open_game()
  tab.click("Known walk")
  click_on(tab, known_way[..2])
  expect text_of(tab, "#walked") == "7.06 m"
  drag_through(tab, [at(541, 384), at(541, 391)])
  expect text_of(tab, "#walked") == "7.07 m"
}

// The clock reads noon UTC on 2027-01-08.
test "a slipping finger gets each of three dots that are all within its reach"
    with Clock = FakeClock { ms: 1_799_409_600_000 } {
  set_time_limit(120s)
  tab = open_game()
  tab.resize(390, 800)
  tab.click("Tonight's hall")
  tab.click("Known walk")
  expect text_of(tab, "h2") == "The Hall of 2027-01-08"
  dots = nightly.level(Date { year: 2027, month: 1, day: 8 }).hall.known_route.corners
  expect dots.size == 7 and dots[..3] == [at(251, 260), at(263, 237), at(290, 216)]
  for dot in dots {
    (x, y) = pixel(tab, dot)
    tab.finger_down(css("#plan"), x + 3.0, y)
    tab.finger_move(css("#plan"), x + 3.0, y + 3.0)
    tab.finger_up()
  }

  let_the_bearer_arrive()
  expect text_of(tab, "#lit") == "9 of 9" and text_of(tab, "#walked") == "22.78 m"
}

test "until something is drawn, the line says to take the ringed seat and follow the dots" {
  set_time_limit(120s)
  tab = open_the_apse_on_a_phone()
  tab.click("Known walk")
  expect text_of(tab, ".progress") == "Click the ringed seat first, to move the visitor there."
  tap_on(tab, [at(1250, 520)])
  expect text_of(tab, ".progress") == "Click the dots in order, starting from the candle."
  tap_on(tab, [at(114, 272)])
  expect text_of(tab, ".progress").ends_with("still dark. Walk into a gold wedge.")
  tab.click("Undo")
  expect text_of(tab, ".progress") == "Click the dots in order, starting from the candle."
  tab.click("Known walk")
  expect text_of(tab, ".progress") == "Click the floor to walk there, or drag from the candle."
}

test "a tap on a dot that's beside a seat walks there, and leaves the visitor be" {
  set_time_limit(120s)
  tab = open_the_apse_on_a_phone()
  tab.click("Known walk")
  tap_on(tab, [at(1250, 520), at(114, 272), at(354, 917), at(563, 876)])
  expect text_of(tab, "#lit") == "5 of 7"
  tap_on(tab, [at(1064, 690), at(1437, 619)])
  expect text_of(tab, "#lit") == "7 of 7" and text_of(tab, "#walked") == "20.65 m"
}

test "a tap on a seat moves the visitor, even with a dot beside it" {
  set_time_limit(120s)
  tab = open_the_apse_on_a_phone()
  tab.click("Known walk")
  tap_on(tab, [at(1250, 520), at(114, 272), at(354, 917), at(550, 830)])
  expect text_of(tab, "#lit") == "2 of 7" and text_of(tab, "#walked") == "9.37 m"
}
