// Short ways to draw the shapes that the other painters share.
import browser
import math { tau }
import ../vector { Vector }

pub type Pen = CanvasRenderingContext2D

pub data Color { red: Int, green: Int, blue: Int }

pub const gold = Color { red: 255, green: 196, blue: 84 }
pub const flame = Color { red: 255, green: 240, blue: 200 }
pub const moonlight = Color { red: 150, green: 185, blue: 255 }
pub const rival_pink = Color { red: 255, green: 138, blue: 216 }
pub const warning = Color { red: 255, green: 110, blue: 90 }

pub fn Color.css(self, opacity: F64 = 1.0) -> Text {
  "rgb({@red} {@green} {@blue} / {opacity.clamp(0.0, 1.0).to_fixed(3)})"
}

pub fn pen_of(canvas: HTMLCanvasElement) -> Pen {
  canvas.get_context("2d") else panic("this browser can't draw on a canvas")
}

// A canvas that isn't on the page, for something that's painted once and copied in each frame.
pub fn layer(width: Int, height: Int) -> Pen {
  canvas = document.create_element("canvas")
  canvas.width = max(width, 1)
  canvas.height = max(height, 1)
  pen_of(canvas)
}

// Gives a canvas one pixel for each of the screen's. Returns true if that wiped it.
pub fn fit_to_screen(canvas: HTMLCanvasElement) -> Bool {
  ratio = min(window.device_pixel_ratio, 2.0)
  width = (F64(canvas.client_width) * ratio).round().to_int_clamped(1, 8192)
  height = (F64(canvas.client_height) * ratio).round().to_int_clamped(1, 8192)
  if canvas.width == width and canvas.height == height { return false }
  canvas.width = width
  canvas.height = height
  true
}

// The clock, in seconds, for flickers and twinkles. It stands still for those who'd rather not see
// them.
pub fn shimmer_time(frame_time: F64) -> F64 {
  if Window.matches_media("(prefers-reduced-motion: reduce)") { 0.0 } else { frame_time / 1000.0 }
}

pub fn trace_line(pen: Pen, places: [Vector]) {
  pen.begin_path()
  for place in places { pen.line_to(place.x, place.y) }
}

pub fn trace_polygon(pen: Pen, corners: [Vector]) {
  trace_line(pen, corners)
  pen.close_path()
}

pub fn trace_circle(pen: Pen, center: Vector, radius: F64) {
  pen.begin_path()
  pen.arc(center.x, center.y, radius, 0, tau)
}

pub fn fill(pen: Pen, color: Str) {
  pen.fill_style = color
  pen.fill()
}

// A `dash` of 0 makes a solid line.
pub fn stroke(pen: Pen, color: Str, width: F64, dash: F64 = 0.0) {
  pen.stroke_style = color
  pen.line_width = width
  pen.line_cap = :round
  pen.line_join = :round
  pen.set_line_dash([dash, 1.6 * dash])
  pen.stroke()
}

pub fn disc(pen: Pen, center: Vector, radius: F64, color: Str) {
  trace_circle(pen, center, radius)
  fill(pen, color)
}

// A round gradient, whose stops go from 0 in the middle to 1 at the radius.
pub fn radial(pen: Pen, center: Vector, radius: F64, stops: [(F64, Text)]) -> CanvasGradient {
  gradient = pen.create_radial_gradient(center.x, center.y, 0, center.x, center.y, radius)
  for stop in stops { gradient.add_color_stop(stop.0, stop.1) }

  gradient
}

pub fn halo(pen: Pen, center: Vector, radius: F64, color: Color, strength: F64) {
  stops = [(0.0, color.css(strength)), (0.3, color.css(0.35 * strength)), (1.0, color.css(0.0))]
  pen.fill_style = radial(pen, center, radius, stops)
  trace_circle(pen, center, radius)
  pen.fill()
}

// Runs `paint` with the origin moved to a place, and the x axis turned to an angle.
pub fn placed(pen: Pen, origin: Vector, angle: F64, paint: fn()) {
  pen.save()
  pen.translate(origin.x, origin.y)
  pen.rotate(angle)
  paint()
  pen.restore()
}

// Runs `paint` so that its colors add to what's there, as light does.
pub fn shining(pen: Pen, paint: fn()) {
  pen.save()
  pen.global_composite_operation = :lighter
  paint()
  pen.restore()
}
