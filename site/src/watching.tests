import test_tabs { BrowserTab, css, wait }
import ./halls/masonry { at }
import ./player {
  click_on, color_at, drag_through, open_game, percent_lit, point_at, reload, text_of, visit,
  walked,
}
import ./rules/geometry { Point }
import ./samples { apse_link, long_way, porch_link }

with test_tabs

const watching = "This is the rival's walk. Yours is as you left it."

// The visitor's hair is white, and an empty seat is blue.
fn is_seated_at(tab: BrowserTab, seat: Point) -> Bool {
  wait(400ms)
  color_at(tab, seat).r > 180
}

fn is_pink_at(tab: BrowserTab, point: Point) -> Bool {
  wait(400ms)
  color = color_at(tab, point)
  color.r > 230 and color.g < 170 and color.b > 190
}

fn all_that_is_saved(tab: BrowserTab) -> List<(Text, Text?)> {
  tab.stored_keys(:local).map(key => (key, tab.stored(:local, key)))
}

test "the rival plays from the door with its own seat, and then my walk is as I left it" {
  set_time_limit(240s)
  (my_seat, their_seat, on_their_way) = (at(550, 830), at(1250, 520), at(234, 594))
  tab = open_game("/?hall=4")
  click_on(tab, [at(430, 520)])
  visit(tab, apse_link)
  expect text_of(tab, "#to-beat, #walked") == "To beat: 20.65 m | 3.00 m"
  expect is_seated_at(tab, my_seat) and not is_seated_at(tab, their_seat)
  click_on(tab, [at(530, 520)])
  expect walked(tab) == "4.00 m" and not is_pink_at(tab, on_their_way)

  tab.click("Watch theirs")
  expect text_of(tab, ".progress, #lit, #walked") == "{watching} | 0 of 7 | 0.00 m"
  expect is_seated_at(tab, their_seat) and not is_seated_at(tab, my_seat)
  wait(10s)
  expect text_of(tab, "#lit, #walked") == "7 of 7 | 20.65 m" and percent_lit(tab) == 100
  expect is_pink_at(tab, on_their_way) and tab.texts(css(".onward button")) == ["Back to mine"]
  click_on(tab, [at(800, 400)])
  for key in ["enter", "r", "ctrl+z"] { tab.press(key) }
  expect tab.is_disabled("Undo") and walked(tab) == "20.65 m"

  tab.press("escape")
  expect text_of(tab, "#walked") == "4.00 m" and is_seated_at(tab, my_seat)
  expect not is_pink_at(tab, on_their_way) and percent_lit(tab) < 100
  tab.click("Undo")
  expect walked(tab) == "3.00 m" and text_of(tab, "#best") == "No complete walk yet"
  tab.click("Watch theirs")
  wait(3s)
  reload(tab)
  expect text_of(tab, "#walked, #best") == "3.00 m | No complete walk yet"
  expect tab.count(css("nav .is-lit")) == 0 and tab.stored(:local, "records") is none
}

type WayOut = button | escape | dismiss

test "nothing edits a walk while the rival is watched, and each way out gives back Undo and Redo" {
  set_time_limit(300s)
  way_out = each(WayOut.all)
  tab = open_game(porch_link)
  click_on(tab, long_way)
  tab.click("Start over")
  click_on(tab, [at(340, 520), at(440, 520), at(540, 520)])
  for button in ["Undo", "Known walk"] { tab.click(button) }
  wait(400ms)
  known_dot = at(1334, 614)
  expect color_at(tab, known_dot).g > 200
  saved = all_that_is_saved(tab)

  tab.click("Watch theirs")
  wait(400ms)
  expect color_at(tab, known_dot).g < 150 and not tab.is_visible("Known walk")
  expect ["Undo", "Redo", "Start over", "Bring it back"].all(it => tab.is_disabled(it))
  drag_through(tab, [at(340, 520), at(340, 700)])
  for key in ["right", "enter", "space", "r", "k", "ctrl+z", "ctrl+z", "ctrl+shift+z"] {
    tab.press(key)
  }

  expect text_of(tab, ".progress") == watching and all_that_is_saved(tab) == saved
  match way_out {
    :button => tab.click("Back to mine")
    :escape => tab.press("escape")
    :dismiss => tab.click("Dismiss")
  }

  expect text_of(tab, "#walked, #best") == "3.00 m | Your best: 18.92 m"
  expect tab.attribute("Known walk", "aria-pressed") == "true"
  tab.click("Redo")
  expect walked(tab) == "4.00 m"
  for _ in 0..4 { tab.click("Undo") }
  expect walked(tab) == "18.92 m"
}

test "watching puts down a gesture, and leaving the hall ends it" {
  set_time_limit(120s)
  tab = open_game(porch_link)
  point_at(tab, at(640, 520))
  tab.pointer_down()
  tab.press_in("Watch theirs", "enter")
  point_at(tab, at(940, 520))
  tab.pointer_up()
  expect text_of(tab, ".progress") == watching
  tab.click("The Crypt")
  expect walked(tab) == "0.00 m" and not tab.is_visible("Back to mine")
  tab.back()
  expect walked(tab) == "5.00 m" and not tab.is_visible("Back to mine")
}

// Such a walk is left when a best was damaged, or couldn't be saved. The rival's is shorter.
test "a complete kept walk becomes the best when a challenge opens its hall, and no rival does" {
  set_time_limit(120s)
  tab = open_game()
  click_on(tab, long_way)
  saved = all_that_is_saved(tab)
  tab.click("The Crypt")
  tab.store(:local, "records", none)
  for link in [apse_link, porch_link] {
    visit(tab, link)
    tab.click("Watch theirs")
    click_on(tab, [at(800, 400)])
    tab.press("escape")
    tab.click("Dismiss")
  }

  expect all_that_is_saved(tab) == saved
}

test "nothing that's done at random with a rival breaks the page" {
  set_time_limit(240s)
  tab = open_game(apse_link)
  tab.click("Watch theirs")
  tab.run_random_steps(40)
}
