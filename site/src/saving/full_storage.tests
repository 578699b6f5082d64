// A browser that won't save. test/full_storage.py has the cases that need the built site.
import json
import test_tabs { BrowserTab }
import ../halls/masonry { at }
import ../planning/draft { Draft }
import ../player {
  check_the_apse, click_on, draw_in_the_apse, open_game, reload, text_of, to_beat, visit,
  walk_shown_in,
}
import ../samples { apse_link, long_link, long_way, near_way }

with test_tabs

test "if the browser won't save, a walk is kept until a reload or another tab's change" {
  set_time_limit(240s)
  tab = open_game()
  draw_in_the_apse(tab)
  tab.click("The Porch")
  tab.set_storage_full(true)
  click_on(tab, near_way)
  check_the_apse(tab)
  expect walk_shown_in(tab, "The Porch") == "13.52 m"

  tab.set_storage_full(false)
  click_on(open_game(), [at(340, 520)])
  check_the_apse(tab)
  expect walk_shown_in(tab, "The Porch") == "2.00 m"
  reload(tab)
  check_the_apse(tab)
}

test "a rival that the browser won't save lasts until it's dismissed" {
  set_time_limit(120s)
  tab = open_game(long_link)
  tab.set_storage_full(true)
  visit(tab, apse_link)
  for hall in ["The Porch", "The Apse"] { tab.click(hall) }
  expect to_beat(tab) == "20.65 m"
  for button in ["Dismiss", "The Porch", "Dismiss", "The Apse"] { tab.click(button) }
  expect to_beat(tab) == ""
  tab.click("The Porch")
  expect to_beat(tab) == ""
}

test "a choice of candle that the browser won't save lasts until a reload" {
  set_time_limit(120s)
  tab = open_game()
  tab.set_storage_full(true)
  tab.click("Short candle")
  tab.click("The Crypt")
  expect text_of(tab, "#wax-left") == "22.80 m"
  reload(tab)
  expect text_of(tab, "#wax-left") == "28.50 m"
}

// Chromium holds 5,242,880 characters. The filler's own key takes six of those that are left.
fn open_with_room_for(characters: Int) -> BrowserTab {
  tab = open_game()
  tab.store(:local, "filler", "x".repeat(5_242_880 - characters))
  tab
}

// The walks take nearly all of the room.
test "kept walks give up as much room as a best needs" {
  set_time_limit(240s)
  tab = open_with_room_for(1000)
  long_walk = Draft { marks: List.filled_by(46, i => at(200 + i, 520)) }
  tab.store(:local, "walk/The Rotunda", json.encode(long_walk))
  draw_in_the_apse(tab)
  tab.click("The Porch")
  click_on(tab, near_way)
  expect tab.stored_keys(:local) == ["filler", "records", "walk/The Apse", "walk/The Porch"]
  reload(tab)
  tab.click("The Porch")
  expect text_of(tab, "#walked, #best") == "13.52 m | Your best: 13.52 m"
  check_the_apse(tab)
}

// A best needs more than the rival and the walks leave, and then there's room for either the rival
// or the Rotunda's walk.
test "rivals give up their room to a best, before kept walks do" {
  set_time_limit(240s)
  tab = open_with_room_for(1100)
  long_walk = json.encode(Draft { marks: List.filled(25, at(200, 520)) })
  for key in ["rival/The Nave", "walk/The Rotunda"] { tab.store(:local, key, long_walk) }
  click_on(tab, near_way)
  expect tab.stored_keys(:local) == ["filler", "records", "walk/The Porch", "walk/The Rotunda"]
  visit(tab, "/?hall=1")
  expect text_of(tab, "#walked, #best") == "13.52 m | Your best: 13.52 m"
}

// This setting takes nearly all of the room.
test "the choice of candle gives up its room to a best" {
  set_time_limit(120s)
  tab = open_with_room_for(1000)
  tab.store(:local, "candle", "x".repeat(850))
  click_on(tab, near_way)
  expect tab.stored_keys(:local) == ["filler", "records", "walk/The Porch"]
}

fn warning_count(tab: BrowserTab) -> Int {
  text_of(tab, "body").split_text("couldn't be saved on this device").list().size - 1
}

test "the page warns of each best that it can't save, even once a warning has been dismissed" {
  set_time_limit(120s)
  tab = open_game()
  tab.set_storage_full(true)
  click_on(tab, long_way)
  expect warning_count(tab) == 1
  for button in ["Dismiss", "Start over"] { tab.click(button) }
  expect warning_count(tab) == 0
  click_on(tab, near_way)
  expect text_of(tab, "#best") == "Your best: 13.52 m" and warning_count(tab) == 1
}
