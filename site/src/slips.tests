// No hand is quite steady, and a finger hides what it's aiming at.
import math { tau }
import test_tabs { BrowserTab }
import ./halls/masonry { at }
import ./player {
  Hand, drag_through, open_on_a_phone, pixel, tap_on, text_of, trace_pixels, walked,
}
import ./rules/geometry { Point }
import ./samples { near_way }
import ./vector { Vector, xy }

with test_tabs

// The slips are in pixels from the press.
fn press_and_slip(tab: BrowserTab, hand: Hand, point: Point, slips: [Vector]) {
  (x, y) = pixel(tab, point)
  trace_pixels(tab, hand, [xy(x, y)] + slips.map(slip => xy(x, y) + slip))
}

test "a press beside an earlier corner adds a leg, however it slips" {
  set_time_limit(300s)
  hand = each(Hand.all)
  tab = open_on_a_phone()
  tap_on(tab, [at(640, 520), at(940, 520)])
  for length in [0.0, 2.0, 3.0] {
    for fifth in 0..5 {
      press_and_slip(tab, hand, at(640, 460), [vector.polar(tau * F64(fifth) / 5.0, length)])
      expect walked(tab) == "11.06 m"
      tab.click("Undo")
      expect text_of(tab, "#walked") == "8.00 m"
    }
  }
}

test "a tap on the floor goes to where it came down" {
  set_time_limit(120s)
  tab = open_on_a_phone()
  press_and_slip(tab, :finger, at(640, 520), [xy(0.0, 3.0)])
  expect walked(tab) == "5.00 m"
}

test "a tap that slips on a corner of a complete walk loses no glint" {
  set_time_limit(120s)
  tab = open_on_a_phone()
  tap_on(tab, near_way)
  press_and_slip(tab, :finger, at(794, 260), [xy(2.0, 0.0)])
  expect walked(tab) == "13.52 m" and text_of(tab, "#lit") == "4 of 4"
}

test "a corner can be nudged, by a drag that goes out and comes back" {
  set_time_limit(120s)
  tab = open_on_a_phone()
  tap_on(tab, [at(440, 520), at(640, 420), at(940, 520)])
  expect walked(tab) == "8.40 m"
  drag_through(tab, [at(640, 420), at(640, 300), at(640, 412)], hand: each(Hand.all))
  expect walked(tab) == "8.47 m"
}

// The neighbors are at (440, 520) and (940, 520), and 10 pixels are 30.7 cm.
test "a finger removes a corner within 10 pixels of a neighbor, and a mouse within 16 cm" {
  set_time_limit(240s)
  tab = open_on_a_phone()
  tap_on(tab, [at(440, 520), at(640, 420), at(940, 520)])
  drops: List<(Hand, Point, Text)> = [
    (:finger, at(416, 520), "8.00 m"),
    (:finger, at(440, 480), "8.42 m"),
    (:finger, at(970, 520), "8.00 m"),
    (:finger, at(972, 520), "8.64 m"),
    (:mouse, at(416, 520), "8.48 m"),
    (:mouse, at(424, 520), "8.00 m"),
  ]

  for (hand, place, length) in drops {
    drag_through(tab, [at(640, 420), place], hand: hand)
    expect walked(tab) == length
    tab.click("Undo")
    expect walked(tab) == "8.40 m"
  }
}
