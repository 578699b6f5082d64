import test_tabs
import ../halls/masonry { at }
import ../player { click_on, let_the_bearer_arrive, open_game, point_at, reload, text_of, visit }
import ../samples { apse_link, known_way }

with test_tabs

const unreadable = "The walk in that link can't be read."

test "a bad link's line outlasts M and Escape, and once K or S has cleared it, it stays away" {
  set_time_limit(120s)
  hidden = "The visitor can't see 2 patches from this seat. Click another seat."
  tab = open_game("/?hall=4&walk=gold")
  expect text_of(tab, ".progress") == unreadable
  steps: List<(Text, Text)> = [
    ("m", unreadable),
    ("escape", unreadable),
    ("k", "Click the ringed seat first, to move the visitor there."),
    ("k", hidden),
  ]

  for (key, line) in steps {
    tab.press(key)
    expect text_of(tab, ".progress") == line
  }

  reload(tab)
  expect text_of(tab, ".progress") == unreadable
  for _ in 0..2 {
    tab.press("s")
    expect text_of(tab, ".progress") == hidden
  }

  visit(tab, apse_link)
  visit(tab, "/?hall=4&walk=gold")
  expect text_of(tab, ".progress") == unreadable
  tab.click("Watch theirs")
  tab.press("escape")
  expect text_of(tab, ".progress") == hidden
}

test "a bad link's line outlasts a replay and a drag that's taken back, but not a changed walk" {
  set_time_limit(120s)
  tab = open_game()
  click_on(tab, known_way)
  visit(tab, "/?hall=1&walk=gold")
  tab.click("Watch again")
  point_at(tab, known_way[0])
  tab.pointer_down()
  point_at(tab, at(400, 400))
  tab.press("escape")
  tab.pointer_up()
  expect text_of(tab, ".progress") == unreadable
  for key in ["r", "ctrl+z"] { tab.press(key) }
  let_the_bearer_arrive()
  expect text_of(tab, ".progress") == "Complete, and as short as the known walk."
}
