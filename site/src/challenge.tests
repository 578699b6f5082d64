import json
import test_tabs { BrowserTab }
import ./bests { Best }
import ./halls/masonry { at }
import ./player { click_on, open_game, text_of }
import ./samples { near_way, porch_link }

with test_tabs

fn is_a_whole_link(link: Text?, address: Str) -> Bool {
  link is some(text) and text.starts_with("http") and text.cut('?').1 == address.cut('?').1
}

test "Challenge a friend copies a link to the best walk, and not the one in hand" {
  set_time_limit(120s)
  tab = open_game("/?from=chat#top")
  expect not tab.is_visible("Challenge a friend")
  click_on(tab, near_way)
  tab.click("Start over")
  click_on(tab, [at(640, 520)])
  tab.click("Challenge a friend")
  expect is_a_whole_link(tab.copied(), porch_link)
  expect tab.is_visible("Link copied. Send it to a friend.")
}

fn challenge_with(tab: BrowserTab, corner_count: Int) {
  draft = Draft { marks: List.filled(corner_count - 3, at(541, 384)) + near_way }
  best = json.encode(Best { length: 0, draft })
  tab.store(:local, "records", `{"bests":{"The Porch":` + best + "}}")
  expect text_of(tab, "#best") == "Your best: 13.52 m"
  tab.click("Challenge a friend")
}

test "a best with over 500 corners can't be sent, and the page says so" {
  set_time_limit(120s)
  tab = open_game()
  challenge_with(tab, 501)
  expect tab.is_visible("Your best has over 500 corners, so it can't be sent.")
    and tab.copied() is none
  challenge_with(tab, 500)
  expect is_a_whole_link(tab.copied(), porch_link.replace("-541-384", "-541-384".repeat(498)))
}
