// What a player needs has to be in the window at once, since a drag on the plan doesn't scroll.
import test_tabs { BrowserTab, css }
import ./halls/masonry { at }
import ./player { click_on, open_game, text_of }

with test_tabs

const needed = ["#plan", ".progress", ".toolbar button", "#lit", "#wax-left"]

// The header is among them so that a page that has scrolled doesn't pass.
fn out_of_sight(tab: BrowserTab, selectors: [Str], width: Int, height: Int) -> List<Text> {
  var missing = List<Text>()
  for selector in ["header"][..] + selectors {
    for box in tab.bounding_boxes(css(selector)) {
      is_inside = box.x >= 0.0
        and box.y >= 0.0
        and box.x + box.width <= F64(width)
        and box.y + box.height <= F64(height)
      if not is_inside { missing.push(selector) }
    }
  }

  missing
}

test "a phone on its side shows the Throne Room's plan, line, buttons and figures" {
  set_time_limit(120s)
  (width, height) = each((844, 390), (667, 375))
  tab = open_game()
  tab.resize(width, height)
  tab.click("The Throne Room")
  expect out_of_sight(tab, needed, width, height) == []
}

test "a short upright phone shows all of a complete walk's message, and Next hall" {
  set_time_limit(120s)
  tab = open_game()
  tab.resize(390, 700)
  click_on(tab, [at(541, 384), at(794, 260), at(1400, 660)])
  expect text_of(tab, ".progress")
    == "Complete, and 0.01 m over the known walk. Drag the corners to shorten it."
  expect text_of(tab, ".onward .primary") == "Next hall"
  expect out_of_sight(tab, needed[..] + [".onward .primary"], 390, 700) == []
}
