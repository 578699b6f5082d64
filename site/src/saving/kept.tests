import test_tabs { BrowserTab }
import ../halls/masonry { at }
import ../player {
  check_the_apse, click_on, draw_in_the_apse, open_game, open_on_a_phone, point_at, reload, tap_on,
  text_of, to_beat, touch, visit, walk_shown_in, walked,
}
import ../samples { apse_link, known_way, near_way }

with test_tabs

test "each hall gives back its own walk and seat, after a look at another or a reload" {
  set_time_limit(120s)
  tab = open_on_a_phone()
  tap_on(tab, [at(640, 520)])
  draw_in_the_apse(tab)
  tab.click("The Porch")
  expect text_of(tab, "#lit, #walked") == "2 of 4 | 5.00 m" and tab.is_disabled("Undo")
  reload(tab)
  expect text_of(tab, "#lit, #walked") == "2 of 4 | 5.00 m" and tab.is_disabled("Undo")
  check_the_apse(tab)
  tab.click("The Porch")
  tab.click("Start over")
  reload(tab)
  expect text_of(tab, "h2, #walked") == "The Porch | 0.00 m"
  check_the_apse(tab)
}

// What the Porch gives to a tab that's opened now.
fn kept_in_the_porch() -> Text {
  tab = open_game()
  length = walk_shown_in(tab, "The Porch")
  expect tab.is_disabled("Undo") and tab.is_disabled("Redo")
  tab.close()
  length
}

test "a walk is kept however it ends, and after Undo, Redo and Bring it back" {
  set_time_limit(240s)
  tab = open_game()
  click_on(tab, near_way)
  expect kept_in_the_porch() == "13.52 m"
  tab.click("Start over")
  click_on(tab, [at(1140, 520), at(240, 500), at(1140, 460)])
  expect kept_in_the_porch() == "22.00 m"
  for (button, length) in [("Undo", "19.01 m"), ("Redo", "22.00 m"), ("Bring it back", "13.52 m")] {
    tab.click(button)
    expect kept_in_the_porch() == length
  }
}

type Interruption = escape | call | reload | other_hall

test "a gesture that isn't finished isn't kept, but leaving the hall finishes it" {
  set_time_limit(240s)
  interruption = each(Interruption.all)
  tab = open_game()
  click_on(tab, [at(640, 520)])
  touch(tab, at(940, 520))
  match interruption {
    :escape => tab.press("escape")
    :call => tab.cancel_touch()
    :reload => {}
    :other_hall => tab.press_in("The Apse", "enter")
  }

  visit(tab, "/")
  expect walked(tab) == if interruption == :other_hall { "8.00 m" } else { "5.00 m" }
  expect walk_shown_in(tab, "The Apse") == "0.00 m"
}

test "a damaged walk gives a fresh start in its hall, and costs nothing else" {
  set_time_limit(240s)
  tab = open_on_a_phone()
  tap_on(tab, near_way)
  tab.click("Start over")
  tap_on(tab, [at(640, 520)])
  draw_in_the_apse(tab)
  text = `{"seat":0,"marks":[{"x":640,"y":520}]}`
  expect tab.stored(:local, "walk/The Porch") == text
  for (part, damage) in [("640", "-1"), (":0", ":9"), ("]}", ""), (text, "null")] {
    tab.store(:local, "walk/The Porch", text.replace(part, damage))
    visit(tab, "/")
    expect text_of(tab, "h2") == "The Baptistery"
    expect walk_shown_in(tab, "The Porch") == "0.00 m"
    expect text_of(tab, "#best") == "Your best: 13.52 m"
    check_the_apse(tab)
  }
}

test "a kept walk is worked out again, so one that goes into a column is blocked" {
  set_time_limit(120s)
  tab = open_game()
  tab.store(:local, "walk/The Porch", `{"marks":[{"x":520,"y":330}]}`)
  reload(tab)
  point_at(tab, at(400, 400))
  expect text_of(tab, ".progress").starts_with("Something is in the bearer's way.")
}

test "with two tabs, the later change to a hall is kept, and each goes on showing its own" {
  set_time_limit(240s)
  (first, second) = (open_game(), open_game())
  click_on(first, [at(640, 520)])
  expect walked(second) == "0.00 m"
  click_on(second, [at(340, 520)])
  expect walked(first) == "5.00 m"

  // Neither a click that does nothing nor leaving the hall is a change.
  click_on(first, [at(640, 520)])
  draw_in_the_apse(first)
  expect walk_shown_in(first, "The Porch") == "2.00 m"
  click_on(first, [at(540, 520)])
  click_on(second, [at(840, 520)])
  expect walked(first) == "4.00 m" and kept_in_the_porch() == "7.00 m"
  check_the_apse(second)
}

const saved_texts: List<(Text, Text)> = [
  ("candle", "short"),
  ("muted", "true"),
  (
    "records",
    `{"bests":{"The Porch":{"length":13510,"draft":{"seat":0,"marks":[`
      + `{"x":541,"y":384},{"x":794,"y":260},{"x":1334,"y":614}]}}}}`,
  ),
  (
    "rival/The Apse",
    `{"seat":1,"marks":[{"x":114,"y":272},{"x":354,"y":917},{"x":563,"y":876},`
      + `{"x":1064,"y":690},{"x":1437,"y":619}]}`,
  ),
  ("walk/The Porch", `{"seat":0,"marks":[{"x":640,"y":520}]}`),
]

test "all that's saved has the keys and the texts that players' browsers already hold" {
  set_time_limit(120s)
  tab = open_game("/?hall=1")
  click_on(tab, known_way)
  tab.click("Start over")
  click_on(tab, [at(640, 520)])
  visit(tab, apse_link)
  for key in ["s", "m"] { tab.press(key) }
  expect tab.stored_keys(:local) == saved_texts.map(((key, _)) => key)
  for (key, text) in saved_texts { expect tab.stored(:local, key) == text }
}

test "a fresh browser that's given a player's saved texts has their walk, best, rival, candle and Mute" {
  set_time_limit(120s)
  tab = open_game()
  for (key, text) in saved_texts { tab.store(:local, key, text) }
  visit(tab, "/?hall=1")
  expect text_of(tab, "#walked, #wax-left, #best") == "5.00 m | 12.60 m | Your best: 13.51 m"
  expect tab.attribute("Mute", "aria-pressed") == "true"
  tab.click("The Apse")
  expect to_beat(tab) == "20.65 m"
}
