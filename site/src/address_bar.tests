import clock { FakeClock }
import json
import test_tabs { BrowserTab, css, wait }
import ./bests { Bests }
import ./halls/levels { levels }
import ./halls/masonry { at }
import ./planning/draft { Draft }
import ./player { click_on, open_game, point_at, reload, text_of, visit, walked }
import ./samples { near_way, past_nights_way }

with test_tabs

test "choosing a hall puts it in the address, and Back and Forward change halls" {
  set_time_limit(120s)
  tab = open_game()
  click_on(tab, [at(640, 520)])
  tab.click("The Crypt")
  expect tab.address() == "/?hall=3"
  tab.click("Tonight's hall")
  expect tab.address() == "/?night=2027-03-01"
  expect text_of(tab, "#lit, #wax-left") == "0 of 7 | 29.00 m"
  tab.back()
  expect text_of(tab, "h2") == "The Crypt"
  tab.back()
  expect text_of(tab, "h2, #walked") == "The Porch | 5.00 m"
  tab.forward()
  reload(tab)
  expect text_of(tab, "h2") == "The Crypt" and tab.address() == "/?hall=3"
}

test "Back returns to a hall that a bare address opened, even once it's finished" {
  set_time_limit(120s)
  tab = open_game()
  click_on(tab, near_way)
  expect tab.address() == "/"
  tab.click("Next hall")
  expect tab.address() == "/?hall=2"

  // Choosing the hall that's open adds no step.
  tab.click("The Baptistery")
  reload(tab)
  tab.back()
  expect text_of(tab, "h2, #walked") == "The Porch | 13.52 m"
  visit(tab, "/?from=chat")
  expect text_of(tab, "h2") == "The Baptistery" and tab.count(css(".is-trouble")) == 0
  tab.click("The Baptistery")
  expect tab.address() == "/?hall=2"
}

test "Back in the middle of a drag puts it down" {
  set_time_limit(120s)
  tab = open_game("/?hall=3")
  tab.click("The Porch")
  point_at(tab, at(640, 520))
  tab.pointer_down()
  tab.back()
  tab.pointer_up()
  expect walked(tab) == "0.00 m"
  tab.forward()
  expect walked(tab) == "5.00 m"
}

test "a link that names no hall on offer opens as a bare address does, and says why" {
  set_time_limit(240s)
  no_night = "That link names no night on offer. They go from 2026-01-01 to tonight."
  links: List<(Text, Text)> = [
    ("hall=9", "That link names no hall. They go from 1 to 8."),
    ("night=2025-12-31", no_night),
    ("night=2027-02-30", no_night),
    ("night=2027-03-03", no_night),
    ("hall=2&night=2027-02-14", "That link names both a hall and a night, so it opens neither."),
  ]

  tab = open_game()
  for (link, sentence) in links {
    visit(tab, "/?{link}")
    expect text_of(tab, "h2, .progress.is-trouble") == "The Porch | {sentence}"
  }

  click_on(tab, near_way)
  expect text_of(tab, ".progress").starts_with("Complete")
  visit(tab, "/?hall=9")
  expect text_of(tab, "h2, .progress") == "The Baptistery | {links[0].1}"
  tab.click("The Crypt")
  expect tab.count(css(".is-trouble")) == 0
}

test "with a best in every hall, a bare address opens the Porch, and so does a bad one" {
  set_time_limit(120s)
  var saved = Bests()
  for level in levels {
    route = level.hall.known_route
    saved.note(level, Draft { seat: route.seat, marks: route.corners })
  }

  tab = open_game("/?hall=3")
  tab.store(:local, "records", json.encode(saved))
  visit(tab, "/")
  expect text_of(tab, "h2") == "The Porch" and tab.count(css("nav .is-lit")) == 24
  visit(tab, "/?hall=9")
  expect text_of(tab, "h2, .progress")
    == "The Porch | That link names no hall. They go from 1 to 8."
}

test "an address may name tomorrow, which isn't tonight" {
  set_time_limit(120s)
  tab = open_game("/?night=2027-03-02")
  expect text_of(tab, "h2, #wax-left") == "The Hall of 2027-03-02 | 26.50 m"
  expect tab.count(css("nav [aria-current]")) == 0
}

fn how_it_is_named(tab: BrowserTab) -> Text {
  "{text_of(tab, "figcaption, .onward .primary")} | {tab.count(css("nav [aria-current]"))}"
}

// The clock reads 23:59:30 UTC on 2027-02-14.
test "at midnight, the hall that's open stops being tonight's"
    with Clock = FakeClock { ms: 1_802_649_570_000 } {
  set_time_limit(120s)
  tab = open_game("/?night=2027-02-14")
  click_on(tab, past_nights_way)
  expect how_it_is_named(tab) == "Tonight's Rose | 1" and tab.count(css("nav .is-lit")) == 3
  tab.hide()
  wait(1m)
  tab.show()
  wait(400ms)
  expect how_it_is_named(tab) == "The Night's Rose | Play tonight's | 0"
  expect tab.count(css("nav .is-lit")) == 0
  tab.click("Play tonight's")
  expect tab.address() == "/?night=2027-02-15"
}
