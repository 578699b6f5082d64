import test_tabs { wait }
import ./halls/masonry { at }
import ./player {
  click_on, color_at, drag_through, flames_of_the_porch, let_the_bearer_arrive, open_game, point_at,
  text_of, visit,
}
import ./samples { known_way, porch_link }

with test_tabs

test "the first hall is drawn, with the candle burning at its door" {
  set_time_limit(120s)
  tab = open_game()
  expect color_at(tab, at(140, 520)).g > 240
  expect color_at(tab, at(1000, 850)).g < 60
  expect text_of(tab, "#walked") == "0.00 m"
  expect text_of(tab, ".progress") == "Click the floor to walk there, or drag from the candle."
  expect tab.is_disabled("Undo") and tab.is_disabled("Redo") and tab.is_disabled("Start over")
}

test "a click walks the candle there, and leaves a trail" {
  set_time_limit(120s)
  tab = open_game()
  expect color_at(tab, at(400, 520)).b < 150
  click_on(tab, [at(640, 520)])
  expect color_at(tab, at(640, 520)).b > 200 and color_at(tab, at(400, 520)).b > 180
  expect text_of(tab, "#lit") == "2 of 4" and text_of(tab, "#walked") == "5.00 m"
  expect text_of(tab, ".progress") == "2 patches still dark. Walk into a gold wedge."
}

test "a drag walks the candle along its stroke" {
  set_time_limit(120s)
  tab = open_game()
  drag_through(tab, [at(140, 520), at(600, 500), at(900, 240), at(1400, 620)])
  expect text_of(tab, "#lit") == "4 of 4"
}

test "Undo, Redo and Start over work by button and by key" {
  set_time_limit(120s)
  tab = open_game()
  click_on(tab, [at(340, 520), at(340, 620)])
  tab.click("Undo")
  expect text_of(tab, "#walked") == "2.00 m"
  tab.press("ctrl+shift+z")
  let_the_bearer_arrive()
  expect text_of(tab, "#walked") == "3.00 m" and tab.is_disabled("Redo")
  tab.click("Start over")
  expect text_of(tab, "#walked") == "0.00 m"
  tab.press("ctrl+z")
  let_the_bearer_arrive()
  expect text_of(tab, "#walked") == "3.00 m"
  tab.press("r")
  expect text_of(tab, "#walked") == "0.00 m"
}

test "Escape takes back a stroke, and the rest of that drag draws nothing" {
  set_time_limit(120s)
  tab = open_game()
  point_at(tab, at(340, 520))
  tab.pointer_down()
  point_at(tab, at(340, 620))
  tab.press("escape")
  point_at(tab, at(340, 820))
  tab.pointer_up()
  let_the_bearer_arrive()
  expect text_of(tab, "#walked") == "0.00 m" and tab.is_disabled("Undo")
}

test "the known walk shows on request, and is put away in the next hall" {
  set_time_limit(120s)
  tab = open_game()
  corner = at(794, 260)
  expect color_at(tab, corner).b < 150
  tab.click("Known walk")
  wait(400ms)
  expect color_at(tab, corner).b > 180 and text_of(tab, "#walked") == "0.00 m"
  tab.click("The Crypt")
  expect tab.attribute("Known walk", "aria-pressed") == "false"
}

test "a replay walks slowly from the door, and a change to the walk ends it" {
  set_time_limit(120s)
  tab = open_game()
  click_on(tab, known_way)
  tab.click("Watch again")
  wait(2s)
  expect text_of(tab, "#lit") == "1 of 4"
  wait(4s)
  expect text_of(tab, "#lit") == "4 of 4"
  tab.click("Watch again")
  tab.click("Undo")
  let_the_bearer_arrive()
  expect text_of(tab, "#lit") == "3 of 4" and not tab.is_visible("Watch again")
}

test "a replay goes on slowly after K, but S hurries it to the end" {
  set_time_limit(120s)
  tab = open_game("/?hall=1")
  click_on(tab, known_way)
  for (key, lit) in [("k", "1 of 4"), ("s", "4 of 4")] {
    tab.click("Watch again")
    tab.press(key)
    wait(1.5s)
    expect text_of(tab, "#lit") == lit
    wait(5s)
    expect text_of(tab, "#lit") == "4 of 4"
  }
}

test "the README's first hall gives the figures and the lines that it promises" {
  set_time_limit(120s)
  tab = open_game("/?hall=1")
  expect text_of(tab, "h2, #lit, #wax-left") == "The Porch | 0 of 4 | 22.00 m"
  tab.click("Known walk")
  click_on(tab, known_way)
  expect text_of(tab, ".gauge dd") == "4 of 4 | 13.51 m | 8.49 m" and flames_of_the_porch(tab) == 3
  expect text_of(tab, ".progress") == "Complete, and as short as the known walk."
  visit(tab, porch_link)
  expect text_of(tab, "#to-beat, .progress")
    == "To beat: 13.52 m | Complete, and 0.01 m shorter than the rival's walk!"
}

test "the help opens and closes, and its keys don't reach the walk behind it" {
  set_time_limit(120s)
  tab = open_game()
  click_on(tab, [at(340, 520)])
  tab.click("How to play")
  tab.press("r")
  tab.click("Back to the hall")
  expect not tab.is_visible("Back to the hall") and text_of(tab, "#walked") == "2.00 m"
}

test "muting is remembered" {
  set_time_limit(120s)
  tab = open_game()
  tab.press("m")
  tab.reload()
  expect tab.attribute("Mute", "aria-pressed") == "true"
  tab.click("Mute")
  expect tab.attribute("Mute", "aria-pressed") == "false"
}

test "nothing that's done at random breaks the page" {
  set_time_limit(240s)
  tab = open_game()
  tab.run_random_steps(40)
}
