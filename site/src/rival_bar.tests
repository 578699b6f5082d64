import clock { FakeClock }
import test_tabs { BrowserTab, css }
import ./halls/masonry { at }
import ./player { click_on, color_at, open_game, reload, text_of, to_beat, visit }
import ./samples {
  apse_link, known_way, long_link, long_way, near_way, night_link, past_nights_way, porch_link,
}

with test_tabs

fn copied_address(tab: BrowserTab) -> Text {
  tab.click("Challenge a friend")
  "/?{(tab.copied() else "").cut('?').1 else ""}"
}

test "a friend who opens a challenge has a length to beat, and nothing else" {
  set_time_limit(120s)
  mine = open_game()
  click_on(mine, near_way)
  tab = open_game(copied_address(mine), browser: "friend")
  expect text_of(tab, "h2, #to-beat, #lit, #walked, #best")
    == "The Porch | To beat: 13.52 m | 0 of 4 | 0.00 m | No complete walk yet"
  expect tab.count(css("nav .is-lit")) == 0 and color_at(tab, at(794, 260)).b < 150
  expect tab.stored_keys(:local) == ["rival/The Porch"]
  visit(tab, "/?hall=1&walk=0-794-260-1400-660&from=chat")
  expect to_beat(tab) == "13.52 m" and tab.count(css(".is-trouble")) == 0
}

test "the link to a night's best names that night" {
  set_time_limit(120s)
  tab = open_game("/?night=2027-02-14")
  click_on(tab, past_nights_way)
  expect copied_address(tab) == night_link
}

// The clock reads noon UTC on 2027-03-09.
test "a night's link gives the same hall and length on a later date"
    with Clock = FakeClock { ms: 1_804_593_600_000 } {
  set_time_limit(120s)
  tab = open_game(night_link)
  expect text_of(tab, "h2, #to-beat, #lit, #wax-left")
    == "The Hall of 2027-02-14 | To beat: 18.50 m | 0 of 9 | 23.50 m"
}

test "a complete walk is compared with the rival as shown, and earns flames by the known walk" {
  set_time_limit(120s)
  tab = open_game(porch_link)
  click_on(tab, long_way)
  expect text_of(tab, ".progress, #walked")
    == "Complete, and 5.40 m longer than the rival's walk. | 18.92 m"
  expect tab.count(css("nav .is-lit")) == 1
  tab.click("Start over")
  click_on(tab, [at(541, 388), at(794, 260), at(1400, 660)])
  expect text_of(tab, ".progress, #walked")
    == "Complete, and a tie with the rival's walk. | 13.52 m"
  tab.click("Start over")
  click_on(tab, known_way)
  expect text_of(tab, ".progress, #walked")
    == "Complete, and 0.01 m shorter than the rival's walk! | 13.51 m"
  tab.click("Dismiss")
  expect text_of(tab, ".progress") == "Complete, and as short as the known walk."
}

test "each hall keeps its latest rival until it's dismissed" {
  set_time_limit(120s)
  tab = open_game(porch_link)
  visit(tab, long_link)
  expect to_beat(tab) == "18.92 m"
  tab.click("The Crypt")
  expect to_beat(tab) == ""
  visit(tab, "/")
  expect to_beat(tab) == "18.92 m"
  visit(tab, long_link)
  tab.click("Dismiss")
  expect tab.address() == "/?hall=1" and to_beat(tab) == ""
  reload(tab)
  expect to_beat(tab) == "" and tab.stored_keys(:local) == []
}

test "Back doesn't bring back a rival that has been dismissed" {
  set_time_limit(120s)
  tab = open_game(porch_link)
  for button in ["The Crypt", "The Porch", "Dismiss"] { tab.click(button) }
  tab.back()
  tab.back()
  expect text_of(tab, "h2") == "The Porch" and to_beat(tab) == ""
}

test "a link with a bad walk opens its hall, says what's wrong, and leaves the earlier rival" {
  set_time_limit(240s)
  walks: List<(Text, Text)> = [
    ("0-640-520", "doesn't complete the picture. It lights 2 of 4."),
    ("1-541-384-794-260-1400-660", "names a seat that this hall doesn't have."),
    ("0-541-384-794", "can't be read."),
    ("0-541-384-794-260-1601-660", "can't be read."),
    ("gold", "can't be read."),
    ("0{"-541-384".repeat(499)}-794-260-1334-614", "has over 500 corners."),
  ]

  tab = open_game(porch_link)
  for (walk, fault) in walks {
    visit(tab, "/?hall=1&walk={walk}")
    expect text_of(tab, ".progress") == "The walk in that link {fault}"
      and to_beat(tab) == "13.52 m"
  }

  visit(tab, "/?hall=1&walk=0{"-541-384".repeat(498)}-794-260-1334-614")
  expect to_beat(tab) == "13.51 m"
  visit(tab, apse_link.replace("walk=1", "walk=0"))
  expect text_of(tab, "h2") == "The Apse" and to_beat(tab) == ""
  expect text_of(tab, ".progress").ends_with("It lights 4 of 7.")
}

test "a damaged rival is dropped, and costs nothing else" {
  set_time_limit(240s)
  tab = open_game(apse_link)
  visit(tab, porch_link)
  click_on(tab, near_way)
  text = tab.stored(:local, "rival/The Porch") else panic("it's kept")
  for (part, damage) in [("1400", "800"), ("541", "-1"), (":0", ":9"), ("]}", ""), (text, "null")] {
    tab.store(:local, "rival/The Porch", text.replace(part, damage))
    visit(tab, "/?hall=1")
    expect to_beat(tab) == "" and text_of(tab, "#walked, #best") == "13.52 m | Your best: 13.52 m"
    tab.click("The Apse")
    expect to_beat(tab) == "20.65 m"
  }
}

test "with two tabs, Dismiss doesn't forget a later rival that it hasn't shown" {
  set_time_limit(120s)
  (first, second) = (open_game(porch_link), open_game(long_link))
  expect to_beat(first) == "13.52 m"
  first.click("Dismiss")
  reload(first)
  expect to_beat(first) == "18.92 m"
  second.click("Dismiss")
  reload(first)
  expect to_beat(first) == ""
}
