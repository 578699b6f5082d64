// What a player needs has to be in the window at once, since a drag on the plan doesn't scroll.
import test_tabs { BoundingBox, BrowserTab, css, open_blank_tab }
import ./halls/levels { levels }
import ./halls/nightly
import ./links
import ./planning/draft { Draft }
import ./player { click_on, open_game, tap_on, text_of, visit }
import ./rules/hall { Hall }
import ./samples { long_way, near_way, past_night, porch_link, tonight }

with test_tabs

const needed = ["#plan", ".progress", ".toolbar button", "#lit", "#walked", "#wax-left"]

// The header is among them so that a page that has scrolled doesn't pass.
fn out_of_sight(tab: BrowserTab, selectors: [Str], width: Int, height: Int) -> List<Text> {
  var missing = List<Text>()
  for selector in ["header"][..] + selectors {
    for box in tab.bounding_boxes(css(selector)) {
      is_inside = box.x >= 0.0
        and box.y >= 0.0
        and box.x + box.width <= F64(width)
        and box.y + box.height <= F64(height)
      if not is_inside { missing.push(selector) }
    }
  }

  missing
}

test "a phone on its side shows the Throne Room's plan, line, buttons and figures" {
  set_time_limit(120s)
  (width, height) = each((844, 390), (667, 375))
  tab = open_game()
  tab.resize(width, height)
  tab.click("The Throne Room")
  expect out_of_sight(tab, needed, width, height) == []
}

test "a short upright phone shows all of a complete walk's message, and Next hall" {
  set_time_limit(120s)
  tab = open_game()
  tab.resize(390, 700)
  click_on(tab, near_way)
  expect text_of(tab, ".progress")
    == "Complete, and 0.01 m over the known walk. Drag the corners to shorten it."
  expect text_of(tab, ".onward .primary") == "Next hall"
  expect out_of_sight(tab, needed[..] + [".onward .primary"], 390, 700) == []
}

// A window, and how many pixels long the plan has to be drawn in it.
data WindowSize { width: Int, height: Int, plan_length: F64 }

fn windows_of(sizes: [(Int, Int)], plan_length: F64) -> List<WindowSize> {
  sizes.map(((width, height)) => WindowSize { width, height, plan_length })
}

fn grid(widths: [Int], heights: [Int], plan_length: F64) -> List<WindowSize> {
  windows_of(widths.flat_map(width => heights.map(height => (width, height))), plan_length)
}

const parts =
  "button, label, h1, h2, p:not(:has(button)), p:has(button) > span, canvas, .candle, dt, dd, li"

// Returns where the plan is.
fn check_the_fit(tab: BrowserTab, selectors: [Str], window: WindowSize) -> BoundingBox {
  WindowSize { width, height, plan_length } = window
  tab.resize(width, height)
  expect out_of_sight(tab, selectors, width, height) == []
  expect ["html", ".toolbar", ".onward", "dl"].all(it => not tab.overflows_horizontally(css(it)))
  boxes = tab.bounding_boxes(css(parts))
  for i, box in boxes { expect boxes[..i].filter(other => other.overlaps(box)) == [] }

  // The plan is 1600 by 1040, and is as large as its canvas allows.
  plan = tab.bounding_box(css("#plan"))
  expect max(plan.width, plan.height) >= plan_length
  expect min(plan.width, plan.height) >= plan_length * 1040.0 / 1600.0
  expect tab.bounding_box(css(".progress")).y >= plan.y + plan.height
  plan
}

// A touch screen gets larger buttons.
fn open_on_a_touch_screen() -> BrowserTab {
  tab = open_blank_tab()
  tab.add_touch_screen()
  tab.visit("/")
  tab.set_frame_rate(5)
  tab
}

fn check_every_hall(windows: [WindowSize], selectors: [Str] = needed) {
  tab = open_on_a_touch_screen()
  for level in levels + [nightly.level(tonight)] {
    is_tonight = level.title == nightly.title(tonight)
    tab.click(if is_tonight { "Tonight's hall" } else { level.title })
    plans = windows.map(window => check_the_fit(tab, selectors, window))

    tab.click("Known walk")
    route = level.hall.known_route
    tap_on(tab, [level.hall.room.seats[route.seat]] + route.corners)

    // No button leads on from tonight's hall.
    expect tab.count(css(".onward .primary")) == if is_tonight { 0 } else { 1 }
    for i, window in windows {
      expect check_the_fit(tab, selectors + [".onward button"], window) == plans[i]
    }
  }
}

test "every hall fits a phone either way up, and its plan stays put as the walk is completed" {
  set_time_limit(300s)
  check_every_hall(windows_of([(844, 390), (667, 375), (390, 700), (390, 800)], 360.0))
}

// The last two are what a browser's bars leave of the smallest phones.
test "every hall fits a small phone" {
  set_time_limit(300s)
  check_every_hall(windows_of([(360, 560)], 320.0) + windows_of([(320, 450), (568, 260)], 240.0))
}

// The Porch has the longest lesson, and this walk gets the longest line. The sizes include both
// sides of each height and width at which the styles change.
test "a complete walk fits a phone on both sides of each size at which the styles change" {
  set_time_limit(300s)
  (widths, heights) = each<(List<Int>, List<Int>)>(
    ([320, 360, 390, 440], [450, 512, 513, 560, 608, 609, 700, 950]),
    ([568, 640, 736, 737, 950], [260, 304, 305, 340, 390, 440]),
  )

  tab = open_on_a_touch_screen()
  tap_on(tab, near_way)
  expect text_of(tab, ".progress").ends_with("Drag the corners to shorten it.")
  expect text_of(tab, ".onward button") == "Watch again | Next hall"
  for window in grid(widths, heights, 240.0) {
    _ = check_the_fit(tab, needed[..] + [".onward button"], window)
  }
}

test "a laptop has the plan on the left, and a column of 307 pixels beside it" {
  set_time_limit(120s)
  tab = open_game()
  tab.resize(1280, 800)
  places = tab.bounding_boxes(css("#plan, #picture, .onward"))
    .map(box => [box.x, box.y, box.width, box.height].map(it => it.to_fixed(0)).join(" "))
  expect places == ["24 105 897 628", "949 74 307 307", "949 746 307 40"]
}

test "with a rival, the plan and the picture have their own sizes in each layout" {
  set_time_limit(120s)
  tab = open_game(porch_link)
  layouts: List<(Int, Int, Text)> = [
    (320, 450, "296 176 72"), (390, 800, "366 494 90"), (568, 260, "318 161 28"),
    (844, 390, "574 286 74"), (768, 1024, "744 670 177"), (1366, 600, "1012 496 180"),
    (1280, 800, "897 600 307"),
  ]

  for (width, height, sizes) in layouts {
    tab.resize(width, height)
    (plan, picture) = (tab.bounding_box(css("#plan")), tab.bounding_box(css("#picture")))
    expect [plan.width, plan.height, picture.width].map(it => it.to_fixed(0)).join(" ") == sizes
  }
}

fn check_the_calendar(tab: BrowserTab, width: Int, height: Int) {
  tab.resize(width, height)
  expect out_of_sight(tab, ["dialog", "dialog *"], width, height) == []
  boxes = tab.bounding_boxes(css("dialog button, dialog h2, .month > span"))
  for i, box in boxes { expect boxes[..i].filter(other => other.overlaps(box)) == [] }
  expect tab.bounding_boxes(css("dialog button")).all(box => min(box.width, box.height) >= 24.0)
  (frame, last) = (tab.bounding_box(css("dialog")), tab.bounding_box("August 31, 2026"))
  expect last.y + last.height <= frame.y + frame.height
}

test "the calendar shows all six weeks of August 2026 in every window" {
  set_time_limit(240s)
  tab = if each(true, false) { open_on_a_touch_screen() } else { open_game() }
  visit(tab, "/?night=2026-08-31")
  tab.click("Nights")
  expect text_of(tab, "dialog h2") == "August 2026" and tab.count(css(".month button")) == 31
  for (width, height) in [
    (320, 450), (568, 260), (390, 700), (568, 352), (568, 353), (844, 390), (440, 950), (737, 737),
    (768, 1024), (993, 481), (1366, 600), (1280, 800),
  ] {
    check_the_calendar(tab, width, height)
  }
}

const extras = ["h2", "hgroup p", "#picture", ".score li", ".best", ".challenge", ".short-candle"]

// Words that are only there for screen readers are one pixel wide.
fn has_its_words(tab: BrowserTab) -> Bool {
  tab.bounding_boxes(css(".toolbar span")).count(box => box.width > 20.0) == 4
}

test "a tablet and a short laptop show the buttons' words, the flame limits and the best walk" {
  set_time_limit(120s)
  (width, height) = each((768, 1024), (1366, 600))
  tab = open_game()
  tab.resize(width, height)
  click_on(tab, near_way)
  expect text_of(tab, ".toolbar span") == "Undo | Redo | Start over | Known walk"
  expect text_of(tab, ".score li, #best, .onward .primary")
    == "Complete the picture | 14.87 m or less | 13.79 m or less | Your best: 13.52 m | Next hall"
  expect out_of_sight(tab, needed[..] + extras + [".onward button"], width, height) == []
  expect has_its_words(tab)
}

test "every hall shows all that it has on a tablet and a short laptop, with a plan of 700 pixels" {
  set_time_limit(300s)
  check_every_hall(windows_of([(768, 1024), (1366, 600)], 700.0), selectors: needed[..] + extras)
}

// The sizes include the smallest, and both sides of each at which the styles change. This walk is
// longer than the best, so it gets every button.
test "every roomy window shows all that there is, and has words on its buttons" {
  set_time_limit(300s)
  (widths, heights) = each<(List<Int>, List<Int>)>(
    ([737, 768, 820, 992, 993], [993, 1024, 1366]),
    ([737], [737]),
    ([993, 1024, 1200, 1201, 1366, 1920], [481, 600, 608, 609, 768]),
  )

  tab = if each(true, false) { open_on_a_touch_screen() } else { open_game() }
  tap_on(tab, near_way)
  tab.click("Start over")
  windows = grid(widths, heights, 560.0)
  plans = windows.map(window => check_the_fit(tab, needed[..] + extras, window))
  tap_on(tab, long_way)
  expect text_of(tab, "aside button")
    == "Bring it back | Challenge a friend | Watch again | Next hall"
  for i, window in windows {
    expect check_the_fit(tab, needed[..] + extras + [".onward button"], window) == plans[i]
    expect has_its_words(tab)
  }
}

const with_a_rival = needed[..] + ["#to-beat", ".rival button", ".onward, .onward button"]

test "a rival fits a phone with a complete walk, and watching it shows the plan and the way back" {
  set_time_limit(120s)
  (width, height) = each((320, 450), (568, 260), (390, 700))
  tab = open_game(porch_link)
  tab.resize(width, height)
  click_on(tab, near_way)
  expect text_of(tab, "#to-beat, .onward .primary") == "To beat: 13.52 m | Next hall"
  expect out_of_sight(tab, with_a_rival, width, height) == []

  // This button is below the window, so pressing it scrolls the page.
  tab.click("Challenge a friend")
  tab.click("Watch theirs")
  expect text_of(tab, ".onward button") == "Back to mine"
  expect out_of_sight(tab, with_a_rival, width, height) == []
}

// The player's walk is the rival's too. The plan has to stay put as it's drawn, and while watching.
fn check_with_a_rival(
  tab: BrowserTab,
  query: Str,
  hall: Hall,
  windows: [WindowSize],
  selectors: [Str],
) {
  route = hall.known_route
  walk = links.walk_text(Draft { seat: route.seat, marks: route.corners }) else panic("it's short")
  visit(tab, "/?{query}&walk={walk}")
  plans = windows.map(window => check_the_fit(tab, selectors, window))
  tab.click("Known walk")
  tap_on(tab, [hall.room.seats[route.seat]] + route.corners)
  expect text_of(tab, ".progress") == "Complete, and a tie with the rival's walk."
  expect windows.map(window => check_the_fit(tab, selectors, window)) == plans
  tab.click("Watch theirs")
  expect windows.map(window => check_the_fit(tab, selectors, window)) == plans
}

test "every hall fits phones and roomy windows with a rival" {
  set_time_limit(600s)
  (windows, selectors) = each<(List<WindowSize>, List<Str>)>(
    (
      windows_of([(844, 390), (667, 375), (390, 700)], 360.0)
        + windows_of([(360, 560)], 320.0)
        + windows_of([(320, 450), (568, 260)], 240.0),
      with_a_rival,
    ),
    (windows_of([(768, 1024), (1366, 600)], 700.0), with_a_rival + extras),
  )

  tab = open_on_a_touch_screen()
  for i, level in levels {
    check_with_a_rival(tab, "hall={i + 1}", level.hall, windows, selectors)
  }

  check_with_a_rival(tab, "night={past_night}", nightly.level(past_night).hall, windows, selectors)
}

// The Porch has the longest lesson, and a night the longest title.
test "a rival fits on both sides of each size at which the styles change" {
  set_time_limit(600s)
  (windows, selectors) = each<(List<WindowSize>, List<Str>)>(
    (grid([320, 368, 369, 440], [450, 512, 513, 608, 609, 950], 240.0), with_a_rival),
    (grid([568, 737, 896, 897, 950], [260, 304, 305, 352, 353, 440], 240.0), with_a_rival),
    (
      grid([737, 992], [993], 560.0)
        + grid([737], [737], 560.0)
        + grid([993, 1201, 1920], [481, 608, 609, 768], 560.0),
      with_a_rival + extras,
    ),
  )

  tab = open_on_a_touch_screen()
  check_with_a_rival(tab, "hall=1", levels[0].hall, windows, selectors)
  check_with_a_rival(tab, "night={past_night}", nightly.level(past_night).hall, windows, selectors)
}

test "what's wrong with a link fits in the line, and doesn't move the plan" {
  set_time_limit(240s)
  windows = windows_of([(320, 450), (568, 260), (993, 481), (993, 609), (1201, 609)], 240.0)
  tab = open_on_a_touch_screen()
  visit(tab, porch_link)
  plans = windows.map(window => check_the_fit(tab, with_a_rival, window))
  for query in ["night=2025-12-31", "hall=1&night=1", "hall=1&walk=0-640-520", "hall=1&walk=1"] {
    visit(tab, "/?{query}")
    expect tab.count(css(".is-trouble")) == 1
    expect windows.map(window => check_the_fit(tab, with_a_rival, window)) == plans
  }
}

test "the short candle's line fits in the window, and doesn't move the plan" {
  set_time_limit(240s)
  (window, selectors) = each<(WindowSize, List<Str>)>(
    (WindowSize { width: 320, height: 450, plan_length: 240.0 }, needed),
    (WindowSize { width: 568, height: 260, plan_length: 240.0 }, needed),
    (WindowSize { width: 768, height: 1024, plan_length: 700.0 }, needed[..] + extras),
    (WindowSize { width: 1366, height: 600, plan_length: 700.0 }, needed[..] + extras),
    (WindowSize { width: 993, height: 481, plan_length: 560.0 }, needed[..] + extras),
    (WindowSize { width: 993, height: 609, plan_length: 560.0 }, needed[..] + extras),
    (WindowSize { width: 1201, height: 609, plan_length: 560.0 }, needed[..] + extras),
  )

  tab = open_on_a_touch_screen()
  visit(tab, each("/", porch_link))
  plan = check_the_fit(tab, selectors, window)
  tab.tap("Short candle")
  expect check_the_fit(tab, selectors, window) == plan
  tap_on(tab, long_way)
  expect text_of(tab, ".progress").starts_with("The short candle is out")
  expect check_the_fit(tab, selectors, window) == plan
}
