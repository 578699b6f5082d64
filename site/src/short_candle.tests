import test_tabs { BrowserTab, css, wait }
import ./halls/levels { levels }
import ./halls/masonry { at }
import ./player {
  click_on, flames_of_the_porch, let_the_bearer_arrive, open_game, percent_lit, point_at, reload,
  text_of, visit,
}
import ./samples { long_link, long_way, near_way, past_nights_way, porch_link }

with test_tabs

const switch = "Short candle"
const out = "3 of 4 | 17.60 m | 0.00 m"
const complete = "4 of 4 | 18.92 m | 3.08 m"

fn figures(tab: BrowserTab) -> Text {
  let_the_bearer_arrive()
  text_of(tab, ".gauge dd")
}

fn open_with_the_short_candle() -> BrowserTab {
  tab = open_game("/?hall=1")
  tab.click(switch)
  tab
}

test "the short candle has a fifth less wax, and is chosen by the switch or by S" {
  set_time_limit(120s)
  tab = open_game()
  expect not tab.is_checked(switch) and text_of(tab, "#wax-left") == "22.00 m"
  tab.click(switch)
  expect text_of(tab, "#wax-left") == "17.60 m" and tab.is_disabled("Undo")
  click_on(tab, near_way)
  expect figures(tab) == "4 of 4 | 13.52 m | 4.08 m" and flames_of_the_porch(tab) == 3
  expect text_of(tab, "aside li") == "Complete the picture | 14.87 m or less | 13.79 m or less"
  tab.press("s")
  expect figures(tab) == "4 of 4 | 13.52 m | 8.48 m" and not tab.is_checked(switch)
  tab.press_in(switch, "s")
  expect figures(tab) == "4 of 4 | 13.52 m | 4.08 m" and tab.is_checked(switch)
}

test "a walk that switching off completes is the best, even once it's too long again" {
  set_time_limit(240s)
  tab = open_with_the_short_candle()
  click_on(tab, long_way)
  expect figures(tab) == out and text_of(tab, "#best") == "No complete walk yet"
  expect text_of(tab, ".progress")
    == "The short candle is out, with 1 patch still dark. Drag a corner, or undo."
  tab.click(switch)
  expect figures(tab) == complete and text_of(tab, "#best") == "Your best: 18.92 m"
  wait(2s)
  expect flames_of_the_porch(tab) == 1 and percent_lit(tab) == 100
  tab.click(switch)
  expect figures(tab) == out and percent_lit(tab) < 100 and not tab.is_visible("Next hall")
  tab.click("Undo")
  expect figures(tab) == "3 of 4 | 13.20 m | 4.40 m" and tab.is_checked(switch)

  reload(tab)
  expect tab.is_checked(switch) and flames_of_the_porch(tab) == 1
  expect text_of(tab, "#walked, #best") == "13.20 m | Your best: 18.92 m"
  tab.click("Challenge a friend")
  expect tab.copied()?.ends_with(long_link) == true
  tab.click("Bring it back")
  expect figures(tab) == out and text_of(tab, "#best") == "Your best: 18.92 m"
}

test "a glint on the very last of the short candle counts, and one just after it doesn't" {
  set_time_limit(120s)
  tab = open_with_the_short_candle()
  click_on(tab, [at(800, 520), at(800, 200), at(800, 410), at(1400, 660)])
  expect figures(tab) == "4 of 4 | 17.60 m | 0.00 m"
  tab.click("Start over")
  click_on(tab, [at(800, 520), at(800, 199), at(800, 410), at(1400, 660)])
  expect figures(tab) == out
  tab.click(switch)
  expect figures(tab) == "4 of 4 | 17.62 m | 4.38 m"
  expect text_of(tab, "#best") == "Your best: 17.60 m"
}

test "a rival has the full candle, and the switch does nothing while it's watched" {
  set_time_limit(120s)
  tab = open_with_the_short_candle()
  visit(tab, long_link)
  expect text_of(tab, "#to-beat, #wax-left") == "To beat: 18.92 m | 17.60 m"
  tab.click("Watch theirs")
  wait(8s)
  expect figures(tab) == complete and tab.is_disabled(switch)
  tab.press("s")
  tab.click("Back to mine")
  expect tab.is_checked(switch)
  expect text_of(tab, "#wax-left, #best") == "17.60 m | No complete walk yet"
  visit(tab, "/?hall=1")
  expect text_of(tab, "#to-beat, #wax-left") == "To beat: 18.92 m | 17.60 m"
}

test "the switch stays on from hall to hall and on nights, and a damaged setting means off" {
  set_time_limit(240s)
  tab = open_with_the_short_candle()
  tab.click("The Crypt")
  expect text_of(tab, "#wax-left") == "22.80 m"
  visit(tab, "/?night=2027-02-14")
  expect text_of(tab, "#wax-left") == "18.80 m"
  click_on(tab, past_nights_way)
  expect figures(tab) == "9 of 9 | 18.50 m | 0.30 m"
  tab.click("Nights")
  expect tab.count(css(`[aria-label="February 14, 2027"] .is-lit`)) == 3
  for damage in ["shor", "", "true", `{"short":`] {
    tab.store(:local, "candle", damage)
    reload(tab)
    expect not tab.is_checked(switch) and figures(tab) == "9 of 9 | 18.50 m | 5.00 m"
  }
}

test "the known walk uses all of the short candle where a fifth less would be too little" {
  set_time_limit(120s)
  tab = open_with_the_short_candle()
  tab.click("The Rotunda")
  expect text_of(tab, "#wax-left") == "14.91 m"
  tab.click("Known walk")
  click_on(tab, levels[5].hall.known_route.corners)
  expect text_of(tab, ".progress, #walked, #wax-left")
    == "Complete, and as short as the known walk. | 14.91 m | 0.00 m"
}

test "switching puts down a stroke, which counts with the candle that drew it" {
  set_time_limit(120s)
  tab = open_game()
  click_on(tab, long_way[..3])
  point_at(tab, long_way[3])
  tab.pointer_down()
  tab.press("s")
  point_at(tab, at(900, 800))
  tab.pointer_up()
  expect figures(tab) == out and text_of(tab, "#best") == "Your best: 18.92 m"
  tab.click("Undo")
  for _ in 0..3 { tab.press("s") }
  tab.click("Redo")
  expect figures(tab) == complete and tab.is_disabled("Redo")
}

fn switch_off_in_another_hall() -> BrowserTab {
  tab = open_with_the_short_candle()
  click_on(tab, long_way)
  tab.click("The Crypt")
  tab.click(switch)
  tab
}

type WayBack = button | back | address

test "a walk that's completed by switching off in another hall counts on return" {
  set_time_limit(240s)
  way_back = each(WayBack.all)
  tab = switch_off_in_another_hall()
  match way_back {
    :button => tab.click("The Porch")
    :back => tab.back()
    :address => visit(tab, "/?hall=1")
  }

  expect figures(tab) == complete and text_of(tab, "#best") == "Your best: 18.92 m"
}

type NextMove = start_over | edit_by_keys | watch_and_leave

test "a walk that switching off completed counts as soon as a challenge opens its hall" {
  set_time_limit(240s)
  next_move = each(NextMove.all)
  tab = switch_off_in_another_hall()
  visit(tab, porch_link)
  expect figures(tab) == complete and flames_of_the_porch(tab) == 1
  expect text_of(tab, "#to-beat, #best") == "To beat: 13.52 m | Your best: 18.92 m"
  match next_move {
    :start_over => tab.click("Start over")
    :edit_by_keys => {
      tab.focus(css("#plan"))
      for key in ["enter"] + List.filled(15, "left") + ["enter"] { tab.press(key) }
    }
    :watch_and_leave => {
      for button in ["Watch theirs", "The Crypt"] { tab.click(button) }
      tab.press("s")
      tab.click("The Porch")
    }
  }

  reload(tab)
  expect text_of(tab, "#lit") != "4 of 4" and text_of(tab, "#best") == "Your best: 18.92 m"
}

test "a walk that switching off completed replaces a longer best when a challenge opens its hall" {
  set_time_limit(120s)
  tab = open_game("/?hall=1")
  click_on(tab, [at(760, 520), at(760, 120), at(760, 620), at(1400, 620)])
  expect text_of(tab, "#best") == "Your best: 20.92 m"
  for button in ["Start over", switch] { tab.click(button) }
  click_on(tab, long_way)
  for button in ["The Crypt", switch] { tab.click(button) }
  visit(tab, porch_link)
  expect text_of(tab, "#best") == "Your best: 18.92 m" and not tab.is_visible("Bring it back")
}

test "another tab goes on with its own candle until it leaves its hall" {
  set_time_limit(120s)
  (first, second) = (open_game(), open_game())
  click_on(second, long_way[..3])
  first.click(switch)
  click_on(second, long_way[3..])
  expect figures(second) == complete and not second.is_checked(switch)
  expect text_of(first, "#wax-left, #best") == "17.60 m | Your best: 18.92 m"
  second.click("The Crypt")
  expect text_of(second, "#wax-left") == "22.80 m" and second.is_checked(switch)
}

test "the help explains the short candle, and lists its key" {
  set_time_limit(120s)
  tab = open_game()
  tab.click("How to play")
  expect tab.has_text(css("dialog"), "Short candle takes a fifth off your wax")
  expect tab.has_text(css("dialog dl"), "Switch the short candle on or off")
}
