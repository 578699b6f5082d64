// What the page tests do with the floor plan. Places are in the plan's centimeters.
import test_tabs { BrowserTab, TestColor, css, open_tab, wait }
import ./halls/masonry { at }
import ./rules/geometry { Point }
import ./vector { Vector, xy }

pub fn open_game(address: Str = "/", browser: Str = "tab") -> BrowserTab {
  tab = open_tab(address, browser: browser)
  tab.set_frame_rate(5)
  wait(400ms)
  tab
}

pub fn visit(tab: BrowserTab, address: Str) {
  tab.visit(address)
  wait(400ms)
}

pub fn reload(tab: BrowserTab) {
  tab.reload()
  wait(400ms)
}

pub fn open_on_a_phone() -> BrowserTab {
  tab = open_game()
  tab.resize(390, 800)
  wait(400ms)
  tab
}

// The Apse's empty seat is at (1250, 520), and a finger reaches about 67 cm here.
pub fn open_the_apse_on_a_phone() -> BrowserTab {
  tab = open_game()
  tab.resize(390, 800)
  tab.click("The Apse")
  tab
}

// The plan is centered in its canvas, and has its left side at the bottom if the canvas is tall.
pub fn pixel(tab: BrowserTab, point: Point) -> (F64, F64) {
  box = tab.bounding_box(css("#plan"))
  (x, y) = (F64(point.x - 800), F64(point.y - 520))
  if box.height > box.width {
    scale = min(box.height / 1600.0, box.width / 1040.0)
    return (box.width / 2.0 + y * scale, box.height / 2.0 - x * scale)
  }

  scale = min(box.width / 1600.0, box.height / 1040.0)
  (box.width / 2.0 + x * scale, box.height / 2.0 + y * scale)
}

pub fn point_at(tab: BrowserTab, point: Point) {
  (x, y) = pixel(tab, point)
  tab.point_at(css("#plan"), x, y)
}

pub fn click_on(tab: BrowserTab, points: [Point]) {
  for point in points {
    point_at(tab, point)
    tab.pointer_down()
    tab.pointer_up()
  }

  let_the_bearer_arrive()
}

pub fn touch(tab: BrowserTab, point: Point, finger: Int = 1) {
  (x, y) = pixel(tab, point)
  tab.finger_down(css("#plan"), x, y, finger: finger)
}

pub fn tap_on(tab: BrowserTab, points: [Point]) {
  for point in points {
    touch(tab, point)
    tab.finger_up()
  }

  let_the_bearer_arrive()
}

pub type Hand = mouse | finger

// Presses at the first of these pixels of the plan, moves through the rest, and lifts.
pub fn trace_pixels(tab: BrowserTab, hand: Hand, pixels: [Vector]) {
  match hand {
    :mouse => {
      tab.point_at(css("#plan"), pixels[0].x, pixels[0].y)
      tab.pointer_down()
      for next in pixels[1..] { tab.point_at(css("#plan"), next.x, next.y) }
      tab.pointer_up()
    }
    :finger => {
      tab.finger_down(css("#plan"), pixels[0].x, pixels[0].y)
      for next in pixels[1..] { tab.finger_move(css("#plan"), next.x, next.y) }
      tab.finger_up()
    }
  }
}

pub fn drag_through(tab: BrowserTab, points: [Point], hand: Hand = :mouse) {
  trace_pixels(tab, hand, points.map(point => pixel(tab, point)).map(((x, y)) => xy(x, y)))
  let_the_bearer_arrive()
}

pub fn let_the_bearer_arrive() { wait(1s) }

pub fn walked(tab: BrowserTab) -> Text {
  let_the_bearer_arrive()
  text_of(tab, "#walked")
}

pub fn color_at(tab: BrowserTab, point: Point) -> TestColor {
  (x, y) = pixel(tab, point)
  tab.color_at(css("#plan"), x, y)
}

pub fn text_of(tab: BrowserTab, selector: Str) -> Text { tab.texts(css(selector)).join(" | ") }

pub fn flames_of_the_porch(tab: BrowserTab) -> Int {
  tab.count(css("nav button:first-child .is-lit"))
}

// What percent of the picture is lit, going by the brightest color in each of 12 slices of its rim.
pub fn percent_lit(tab: BrowserTab) -> Int {
  middle = tab.bounding_box(css("#picture")).width / 2.0
  lit = (List.filled_by(12, i => i)).count(slice => {
    3.any_below(i => {
      angle = (30.0 * F64(slice) + 0.7 * F64(i)).to_radians()
      (x, y) = (middle * (1.0 + 0.963 * angle.cos()), middle * (1.0 + 0.963 * angle.sin()))
      tab.color_at(css("#picture"), x, y).r > 120
    })
  })

  lit * 100 / 12
}

pub fn walk_shown_in(tab: BrowserTab, hall: Str) -> Text {
  tab.click(hall)
  text_of(tab, "#walked")
}

pub fn draw_in_the_apse(tab: BrowserTab) {
  expect walk_shown_in(tab, "The Apse") == "0.00 m"
  tap_on(tab, [at(1250, 520), at(430, 520)])
}

// From the other seat, the line would say that patches are hidden.
pub fn check_the_apse(tab: BrowserTab) {
  expect walk_shown_in(tab, "The Apse") == "3.00 m"
  expect text_of(tab, ".progress").ends_with("still dark. Walk into a gold wedge.")
}

// It's empty if there's no rival.
pub fn to_beat(tab: BrowserTab) -> Text { text_of(tab, "#to-beat").replace("To beat: ", "") }
