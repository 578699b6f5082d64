import math { tau }
import random
import test_tabs { BrowserTab, css, wait }
import ./halls/masonry { at }
import ./player {
  click_on, color_at, drag_through, let_the_bearer_arrive, open_game, open_the_apse_on_a_phone,
  point_at, tap_on, text_of, touch, walked,
}

with test_tabs

fn press_times(tab: BrowserTab, key: Str, count: Int) {
  for _ in 0..count { tab.press(key) }
}

test "the keys can draw a walk and move a corner of it" {
  set_time_limit(120s)
  tab = open_game()
  tab.focus(css("#plan"))
  press_times(tab, "right", 4)
  tab.press("enter")
  press_times(tab, "up", 3)
  tab.press("space")
  expect walked(tab) == "1.40 m"

  // The corner goes from 80 cm ahead of the door to 100 cm, and then the second leg is 63.3 cm.
  press_times(tab, "down", 3)
  tab.press("enter")
  press_times(tab, "shift+right", 5)
  tab.press("enter")
  expect walked(tab) == "1.64 m"
  tab.press("ctrl+z")
  expect walked(tab) == "1.40 m"
}

// The walk is 1.40 m long, and its first corner is 80 cm ahead of the door.
fn pick_up_a_corner_by_key() -> BrowserTab {
  tab = open_game()
  click_on(tab, [at(220, 520), at(220, 460)])
  point_at(tab, at(220, 520))
  tab.press("enter")
  tab
}

test "Tab puts down a corner that Enter picked up, and doesn't walk back to it" {
  set_time_limit(120s)
  tab = pick_up_a_corner_by_key()
  tab.press("tab")
  expect walked(tab) == "1.40 m"
}

type WayOut = tab_key | button | floor | second_enter

// 20 cm to the right, the corner makes the walk 1.64 m. The click on the floor adds 1 m.
test "however a corner is put down, it stays where it is, and only Enter walks back to it" {
  set_time_limit(300s)
  (way_out, is_moved) = (each(WayOut.all), each(false, true))
  tab = pick_up_a_corner_by_key()
  if is_moved { tab.press("right") }
  match way_out {
    :tab_key => tab.press("shift+tab")
    :button => tab.click("Mute")
    :floor => click_on(tab, [at(220, 360)])
    :second_enter => tab.press("enter")
  }

  expect walked(tab) == match way_out {
    :floor => if is_moved { "2.64 m" } else { "2.40 m" }
    :second_enter if not is_moved => "2.00 m"
    else => if is_moved { "1.64 m" } else { "1.40 m" }
  }
}

fn kept_in_the_apse(tab: BrowserTab) -> Text? { tab.stored(:local, "walk/The Apse") }

// Gives what some steps leave in the Apse, and then undoes them.
fn left_by(tab: BrowserTab, steps: fn()) -> Text? {
  before = kept_in_the_apse(tab)
  steps()
  after = kept_in_the_apse(tab)
  if after != before { tab.press("ctrl+z") }
  after
}

// The ring is drawn for a click. The mouse reaches further than the keys in the small window, and
// less far in the large one.
test "wherever the mouse rests, Enter takes hold of what a click would, and leaves the same" {
  set_time_limit(300s)
  (width, height) = each((1000, 700), (2200, 1300))
  (dot, corner, seat) = (at(114, 272), at(430, 520), at(1250, 520))
  tab = open_game("/?hall=4")
  tab.resize(width, height)
  tab.click("Known walk")
  click_on(tab, [corner, at(430, 420)])
  drawn = kept_in_the_apse(tab)
  var rng = random.new(width)
  for (near, radius) in [(dot, 0.0), (corner, 0.0), (seat, 26.0)] {
    for miss in 1..=32 by 3 {
      away = vector.polar(tau * rng.float(), radius + F64(miss))
      point_at(tab, vector.nearest_point(vector.of(near) + away))
      picks_up = near == corner and tab.count(css("#plan.can-grab")) == 1
      by_click = left_by(tab, () => {
        tab.pointer_down()
        tab.pointer_up()
      })

      by_key = left_by(tab, () => {
        tab.press("enter")
        if picks_up {
          expect kept_in_the_apse(tab) == drawn
          tab.press("enter")
        }
      })

      expect by_key == by_click
    }
  }
}

// The arrow moves the aim 20 cm, to 14 or 16 cm from the dot at (541, 384).
test "after an arrow key, Enter reaches 15 cm, however far the mouse did" {
  set_time_limit(240s)
  (width, height) = each((1000, 700), (2200, 1300))
  tab = open_game()
  tab.resize(width, height)
  tab.click("Known walk")
  tab.focus(css("#plan"))
  for (x, length) in [(575, "4.24 m"), (577, "4.39 m")] {
    point_at(tab, at(x, 384))
    for key in ["left", "enter"] { tab.press(key) }
    expect walked(tab) == length
    tab.press("r")
  }
}

test "a second finger doesn't disturb the first, and an interrupted touch leaves no walk" {
  set_time_limit(120s)
  tab = open_game()
  touch(tab, at(340, 520))
  touch(tab, at(900, 800), finger: 2)
  tab.finger_up(finger: 2)
  expect walked(tab) == "2.00 m"
  tab.cancel_touch()
  expect walked(tab) == "0.00 m"
  touch(tab, at(440, 520))
  tab.finger_up()
  expect walked(tab) == "3.00 m"
}

test "the right button draws nothing" {
  set_time_limit(120s)
  tab = open_game()
  point_at(tab, at(640, 520))
  tab.right_click(css("#plan"))
  expect walked(tab) == "0.00 m"
}

test "a click on a column or outside the walls walks as near as the bearer can get" {
  set_time_limit(120s)
  tab = open_game()
  click_on(tab, [at(140, 1010)])
  expect color_at(tab, at(171, 898)).b > 200
  click_on(tab, [at(500, 710)])
  expect color_at(tab, at(465, 710)).b > 200
}

test "on a phone the plan is turned, everything fits, and the walk is kept" {
  set_time_limit(120s)
  tab = open_game()
  click_on(tab, [at(640, 520)])
  tab.resize(390, 800)
  wait(400ms)
  box = tab.bounding_box(css("#plan"))
  expect box.height > box.width and box.y + box.height <= 800.0
  expect not tab.overflows_horizontally(css("html"))
  expect color_at(tab, at(640, 520)).b > 200
  click_on(tab, [at(900, 240)])
  expect text_of(tab, "#lit") == "3 of 4"
}

test "the arrow keys follow the screen when the plan is turned" {
  set_time_limit(120s)
  tab = open_game()
  tab.resize(390, 800)
  tab.focus(css("#plan"))
  press_times(tab, "up", 8)
  tab.press("enter")
  expect walked(tab) == "1.60 m" and text_of(tab, "#lit") == "1 of 4"
}

test "a tap in the middle of a seat moves the visitor, even with a corner beside it" {
  set_time_limit(120s)
  tab = open_the_apse_on_a_phone()
  tap_on(tab, [at(1190, 520), at(900, 520), at(1250, 520)])
  expect walked(tab) == "13.50 m"
  expect text_of(tab, ".progress").ends_with("still dark. Walk into a gold wedge.")
}

test "a drag from the candle draws, even with a seat beside it" {
  set_time_limit(120s)
  tab = open_the_apse_on_a_phone()
  drag_through(tab, [at(130, 520), at(1196, 520)], hand: :finger)
  drag_through(tab, [at(1196, 520), at(1196, 320)], hand: :finger)
  expect walked(tab) == "12.66 m"
  expect text_of(tab, ".progress").starts_with("The visitor can't see 2 patches")
}

// The canvas is 388 pixels wide here, and a seventh of a pixel taller. The plan is drawn unturned.
test "on a canvas that's all but square, a tap goes to the place that's drawn under it" {
  set_time_limit(120s)
  tab = open_game()
  tab.resize(412, 668)
  wait(400ms)
  scale = 388.0 / 1600.0
  expect tab.color_at(css("#plan"), 140.0 * scale, 194.0).g > 240
  tab.finger_down(css("#plan"), 640.0 * scale, 194.0)
  tab.finger_up()
  expect walked(tab) == "5.00 m"
}

fn is_bright(tab: BrowserTab, x: F64, y: F64) -> Bool { tab.color_at(css("#plan"), x, y).b > 180 }

// This goes by the painted pixels alone, and so doesn't need to know which way the plan lies.
test "around the size where the plan turns, the pointer and the keys agree with what's drawn" {
  set_time_limit(300s)
  pixel_ratio = each(1.0, 0.5)
  tab = open_game()
  for width in [412, 740] {
    tab.resize(width, 650)
    tall = tab.bounding_box(css("#plan"))
    square_at = 650 - (tall.height - tall.width).floor().to_int_clamped()
    for height in square_at - 1..=square_at + 1 {
      tab.resize(width, height, pixel_ratio: pixel_ratio)
      wait(200ms)
      box = tab.bounding_box(css("#plan"))
      expect box.height.is_near(box.width, 2.0)
      (x, y, meter) = (0.35 * box.width, 0.5 * box.height, box.width / 16.0)
      tab.point_at(css("#plan"), x, y)
      tab.pointer_down()
      tab.pointer_up()
      let_the_bearer_arrive()
      expect is_bright(tab, x, y) and not is_bright(tab, x + meter, y)
      press_times(tab, "right", 5)
      tab.press("enter")
      wait(400ms)
      expect is_bright(tab, x + meter, y)
      tab.press("r")
    }
  }
}
