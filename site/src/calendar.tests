import json
import test_tabs { BrowserTab, becomes_true, css, open_blank_tab, wait }
import ./bests { Bests }
import ./halls/masonry { at }
import ./halls/nightly
import ./planning/draft { Draft }
import ./player { click_on, open_game, reload, text_of }
import ./samples { past_nights_way }

with test_tabs

fn month_shown(tab: BrowserTab) -> Text { text_of(tab, "dialog h2") }

// A night that has flames is listed once for each.
fn lit_nights(tab: BrowserTab) -> List<Int> {
  List.filled_by(31, i => i + 1).flat_map(day => {
    List.filled(tab.count(css(".month button:nth-of-type({day}) .is-lit")), day)
  })
}

test "the calendar goes from January 2026 to tonight" {
  set_time_limit(120s)
  tab = open_game()
  tab.click("Nights")
  expect month_shown(tab) == "March 2027" and tab.is_disabled("Next month")
  expect tab.is_enabled("March 1, 2027") and tab.count(css(".month button:disabled")) == 30
  for _ in 0..14 { tab.click("Previous month") }
  expect month_shown(tab) == "January 2026" and tab.is_disabled("Previous month")
  expect tab.is_focused(css("dialog h2"))

  // It was a Thursday.
  (first, thursday) =
    (tab.bounding_box("January 1, 2026"), tab.bounding_boxes(css(".month > span"))[3])
  expect first.x == thursday.x
  tab.click("January 1, 2026")
  expect text_of(tab, "h2, #lit, #wax-left") == "The Hall of 2026-01-01 | 0 of 9 | 30.50 m"
}

test "a past night keeps its walk and has its own flames, which aren't the moon's" {
  set_time_limit(120s)
  tab = open_game()
  tab.click("Nights")
  tab.click("Previous month")
  tab.click("February 14, 2027")
  expect tab.address() == "/?night=2027-02-14"
    and text_of(tab, "#lit, #wax-left") == "0 of 9 | 23.50 m"
  click_on(tab, past_nights_way)
  reload(tab)
  expect text_of(tab, "h2, #lit, #walked") == "The Hall of 2027-02-14 | 9 of 9 | 18.50 m"
  expect text_of(tab, "figcaption") == "The Night's Rose"
  tab.click("Nights")
  expect month_shown(tab) == "February 2027" and lit_nights(tab) == [14, 14, 14]
  expect tab.attribute("February 14, 2027", "aria-current") == "true"
  expect tab.count(css("nav .is-lit, nav [aria-current]")) == 0
}

test "nights that were saved before have their flames, if their walks hold up" {
  set_time_limit(120s)
  var saved = Bests()
  for day in [3, 28] {
    level = nightly.level(Date { year: 2027, month: 2, day })
    saved.note(level, Draft { marks: level.hall.known_route.corners })
  }

  // The walk of the 28th is given to the 27th, where it doesn't complete the picture.
  tab = open_game()
  tab.store(:local, "records", json.encode(saved).replace("02-28", "02-27"))
  tab.store(:local, "walk/The Hall of 2027-02-03", `{"marks":[]}`)
  tab.click("Nights")
  tab.click("Previous month")
  expect becomes_true(10s, () => tab.count(css(".month .flames")) == 28)
  expect lit_nights(tab) == [3, 3, 3]

  // Another tab sets a best.
  tab.store(:local, "records", json.encode(saved))
  expect becomes_true(10s, () => tab.count(css(".month .is-lit")) == 6)
  expect lit_nights(tab) == [3, 3, 3, 28, 28, 28]
  tab.click("February 3, 2027")
  expect text_of(tab, "#best").starts_with("Your best")
}

test "the keys move through the calendar, stop at its ends, and don't reach the walk" {
  set_time_limit(120s)
  tab = open_game()
  click_on(tab, [at(640, 520)])
  tab.press_in("Nights", "enter")
  steps: List<(Text, Text)> = [
    ("r", "March 1, 2027"), ("right", "March 1, 2027"), ("left", "February 28, 2027"),
    ("up", "February 21, 2027"), ("pageup", "January 21, 2027"), ("end", "January 31, 2027"),
    ("pagedown", "February 28, 2027"), ("down", "March 1, 2027"), ("up", "February 22, 2027"),
    ("home", "February 1, 2027"), ("right", "February 2, 2027"),
  ]

  for (key, night) in steps {
    tab.press(key)
    expect tab.is_focused(night)
  }

  tab.press("escape")
  expect tab.is_focused("Nights") and text_of(tab, "h2, #walked") == "The Porch | 5.00 m"
  tab.press("enter")
  for _ in 0..15 { tab.press("pageup") }
  tab.press("left")
  tab.press("enter")
  expect text_of(tab, "h2") == "The Hall of 2026-01-01"
}

test "a month button can be pressed again and again by key" {
  set_time_limit(120s)
  tab = open_game("/?night=2026-03-10")
  tab.click("Nights")
  tab.focus("Next month")
  for _ in 0..2 { tab.press("space") }
  expect month_shown(tab) == "May 2026" and tab.is_focused("Next month")
  tab.focus("Previous month")
  for _ in 0..4 { tab.press("enter") }
  expect month_shown(tab) == "January 2026"
  for _ in 0..3 { tab.press("enter") }
  expect text_of(tab, "h2") == "The Hall of 2026-03-10 | January 2026"
}

// The calendar has 15 months, so each run goes past an end. Some come back to the month that it
// opened at.
test "no run of presses on a month button opens a night, and an enabled one keeps the focus" {
  set_time_limit(300s)
  (opened_at, key) = (each("2026-01-31", "2026-08-15", "2027-03-01"), each("enter", "space"))
  tab = open_game("/?night={opened_at}")
  click_on(tab, [at(700, 400)])
  expect tab.is_enabled("Undo")
  tab.click("Nights")
  for button in ["Next month", "Previous month", "Next month"] {
    if tab.is_disabled(button) { continue }
    tab.focus(button)
    for _ in 0..17 {
      (month, was_enabled) = (month_shown(tab), tab.is_enabled(button))
      tab.press(key)
      expect tab.count(css("dialog")) == 1 and (month_shown(tab) != month) == was_enabled
      expect tab.is_focused(button) or tab.is_disabled(button)
    }
  }

  // The keys still lead from there to the nights, and out.
  tab.press("left")
  expect tab.is_focused("February 28, 2027")
  tab.press("escape")
  expect tab.address() == "/?night={opened_at}" and tab.is_enabled("Undo")
}
