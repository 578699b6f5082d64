import json
import test_tabs { BrowserTab, css, wait }
import ./halls/masonry { at }
import ./planning/draft { Draft }
import ./player {
  click_on, drag_through, flames_of_the_porch, let_the_bearer_arrive, open_game, point_at, text_of,
  visit,
}
import ./rules/geometry { Point }
import ./samples { baptistery_way, known_way, long_way, porch_link }

with test_tabs

test "the goals are 10% and 2% over the known walk of 13.51 m" {
  set_time_limit(120s)
  tab = open_game()
  expect tab.texts(css("aside li"))
    == ["Complete the picture", "14.87 m or less", "13.79 m or less"]
  expect text_of(tab, "#best") == "No complete walk yet" and flames_of_the_porch(tab) == 0
  expect not tab.is_visible("Next hall")
}

test "a long walk earns one flame, and reshaping it earns more" {
  set_time_limit(120s)
  tab = open_game()
  click_on(tab, long_way)
  expect text_of(tab, "dd") == "4 of 4 | 18.92 m | 3.08 m" and flames_of_the_porch(tab) == 1
  expect text_of(tab, ".progress")
    == "Complete, and 5.41 m over the known walk. Drag the corners to shorten it."

  drag_through(tab, [at(760, 620), at(1398, 618)])
  expect flames_of_the_porch(tab) == 1
  drag_through(tab, [at(760, 520), at(620, 450)])
  expect flames_of_the_porch(tab) == 2 and tab.count(css("li.is-met")) == 2

  // The same length would earn three flames in the Nave, whose known walk is longer.
  tab.click("The Nave")
  expect flames_of_the_porch(tab) == 2 and tab.count(css("li.is-met")) == 0
}

test "the best walk survives a worse one and a reload, and can be brought back" {
  set_time_limit(120s)
  tab = open_game()
  click_on(tab, known_way)
  expect text_of(tab, ".progress") == "Complete, and as short as the known walk."
  tab.click("Start over")
  click_on(tab, long_way)
  expect text_of(tab, "#best") == "Your best: 13.51 m" and flames_of_the_porch(tab) == 3

  tab.reload()
  wait(400ms)
  expect text_of(tab, "h2") == "The Baptistery"
  tab.click("The Porch")
  tab.click("Bring it back")
  let_the_bearer_arrive()
  expect text_of(tab, "#walked") == "13.51 m"
  tab.click("Next hall")
  expect text_of(tab, "h2") == "The Baptistery" and text_of(tab, "#best") == "No complete walk yet"
}

test "a candle that burns out earns nothing, and the walk goes no further" {
  set_time_limit(120s)
  tab = open_game()
  click_on(tab, [at(1140, 520), at(240, 500), at(1140, 460), at(900, 240)])
  expect text_of(tab, "dd") == "2 of 4 | 22.00 m | 0.00 m" and tab.count(css(".is-out")) == 1
  expect text_of(tab, ".progress")
    == "The candle is out, with 2 patches still dark. Drag a corner, or undo."
  expect text_of(tab, "#best") == "No complete walk yet"
  tab.click("Undo")
  expect text_of(tab, "#walked") == "19.01 m"
}

fn save_for_the_porch(tab: BrowserTab, length: Int, draft: Str) {
  tab.store(
    :local,
    "records",
    `{"bests": {"The Porch": {"length": ` + "{length}" + `, "draft": ` + draft + "}}}",
  )
}

test "a saved walk for a seat that isn't there does no harm" {
  set_time_limit(120s)
  tab = open_game()
  save_for_the_porch(tab, 14_000, `{"seat": 5, "marks": []}`)
  expect text_of(tab, "#best") == "No complete walk yet" and not tab.is_visible("Bring it back")
  expect text_of(tab, "#walked") == "0.00 m" and tab.is_disabled("Undo")
}

test "a saved walk that doesn't complete the picture earns nothing, and a real one replaces it" {
  set_time_limit(120s)
  tab = open_game()
  save_for_the_porch(tab, 5, `{"seat": 0, "marks": [{"x": 640, "y": 520}]}`)
  expect text_of(tab, "#best") == "No complete walk yet" and flames_of_the_porch(tab) == 0
  tab.reload()
  wait(400ms)
  expect text_of(tab, "h2") == "The Porch"
  click_on(tab, long_way)
  expect text_of(tab, "#best") == "Your best: 18.92 m" and flames_of_the_porch(tab) == 1
}

test "a saved walk is as long as it is to walk, whatever length was saved with it" {
  set_time_limit(120s)
  tab = open_game()
  save_for_the_porch(tab, 5, json.encode(Draft { marks: long_way }))
  expect text_of(tab, "#best") == "Your best: 18.92 m" and flames_of_the_porch(tab) == 1
  click_on(tab, known_way)
  expect text_of(tab, "#best") == "Your best: 13.51 m" and flames_of_the_porch(tab) == 3
}

test "one damaged entry doesn't take the other halls' bests with it" {
  set_time_limit(120s)
  tab = open_game()
  porch =
    `{"length":13510,"draft":{"marks":[{"x":541,"y":384},{"x":794,"y":260},{"x":1334,"y":614}]}}`
  nave = `{"length":26000,"draft":{"marks":[{"x":-1,"y":520}]}}`
  tab.store(:local, "records", `{"bests":{"The Nave":` + nave + `,"The Porch":` + porch + "}}")
  expect text_of(tab, "#best") == "Your best: 13.51 m"

  tab.click("The Baptistery")
  click_on(tab, baptistery_way)
  visit(tab, "/")
  expect text_of(tab, "h2") == "The Crypt" and flames_of_the_porch(tab) == 3
  expect tab.stored(:local, "records.replaced")?.contains(nave) == true
}

test "two tabs keep each other's bests" {
  set_time_limit(120s)
  (first, second) = (open_game(), open_game())
  second.click("The Baptistery")
  second.click("Known walk")
  click_on(first, known_way)
  click_on(second, baptistery_way)
  second.click("The Porch")
  second.click("Start over")
  click_on(second, long_way)
  expect text_of(first, "#best") == "Your best: 13.51 m"
  expect text_of(second, "#best") == "Your best: 13.51 m"
  first.click("The Baptistery")
  expect text_of(first, "#best") == "Your best: 16.43 m"
}

test "a walk that a change of seat completes is a best, even if that's undone before the lift" {
  set_time_limit(120s)
  tab = open_game()
  tab.click("The Apse")
  tab.click("Known walk")
  click_on(tab, [at(114, 272), at(354, 917), at(563, 876), at(1064, 690), at(1437, 619)])
  expect text_of(tab, "#best") == "No complete walk yet"
  point_at(tab, at(1250, 520))
  tab.pointer_down()
  tab.press("ctrl+z")
  tab.pointer_up()
  tab.click("Redo")
  let_the_bearer_arrive()
  expect text_of(tab, "#lit") == "7 of 7" and text_of(tab, "#best") == "Your best: 20.65 m"
}

test "a walk that's complete is saved, even if Next hall is pressed before the lift" {
  set_time_limit(120s)
  tab = open_game()
  click_on(tab, known_way[..2])
  point_at(tab, known_way[2])
  tab.pointer_down()
  tab.press_in("Next hall", "enter")
  tab.pointer_up()
  expect text_of(tab, "h2") == "The Baptistery" and flames_of_the_porch(tab) == 3
}

type Grip = stroke | corner | line

// Each drag makes the known walk out of one that's unfinished or longer.
test "whatever is in hand as a hall is left, the walk that's shown is its best" {
  set_time_limit(300s)
  (grip, way_out) = (each(Grip.all), each("The Crypt", "Tonight's hall"))
  drag: (List<Point>, Point, Point) = match grip {
    :stroke => ([at(541, 384), at(794, 260)], at(794, 260), at(1334, 614))
    :corner => ([at(541, 384), at(794, 520), at(1334, 614)], at(794, 520), at(794, 260))
    :line => ([at(541, 384), at(1334, 614), at(900, 240)], at(937, 499), at(794, 260))
  }

  (marks, from, to) = drag
  tab = open_game()
  click_on(tab, marks)
  point_at(tab, from)
  tab.pointer_down()
  point_at(tab, to)
  let_the_bearer_arrive()
  expect text_of(tab, "#lit, #walked") == "4 of 4 | 13.51 m"
  tab.press_in(way_out, "enter")
  tab.pointer_up()
  expect text_of(tab, "#walked") == "0.00 m"
  tab.click("The Porch")
  expect text_of(tab, "#walked, #best") == "13.51 m | Your best: 13.51 m"
}

type WayIn = button | back | address | bare_address | challenge | bad_walk | bad_hall

// One walk is within the short candle, and the other isn't.
test "however its hall is opened, a complete kept walk that isn't the best yet becomes it" {
  set_time_limit(300s)
  (way_in, is_long) = (each(WayIn.all), each(false, true))
  marks = if is_long { long_way } else { known_way }
  tab = open_game()
  tab.click("The Crypt")
  tab.store(:local, "walk/The Porch", json.encode(Draft { marks }))
  match way_in {
    :button => tab.click("The Porch")
    :back => tab.back()
    :address => visit(tab, "/?hall=1")
    :bare_address => visit(tab, "/")
    :challenge => visit(tab, porch_link)
    :bad_walk => visit(tab, "/?hall=1&walk=gold")
    :bad_hall => visit(tab, "/?hall=9&walk=0-640-520")
  }

  tab.click("Start over")
  visit(tab, "/?hall=1")
  expect text_of(tab, "#best") == if is_long { "Your best: 18.92 m" } else { "Your best: 13.51 m" }
}
