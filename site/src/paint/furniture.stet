// The things that stand on the floor, as they're seen from above.
import browser
import math { tau }
import ./brush {
  Pen, disc, fill, flame, gold, halo, moonlight, placed, radial, shining, stroke, trace_circle,
}
import ../rules/geometry { Disc }
import ../rules/room { seat_radius }
import ../vector { Vector, xy }

// How strongly the candle lights a place, from 0 to 1.
fn warmth(place: Vector, candle: Vector) -> F64 {
  1.0 / (1.0 + (vector.distance(place, candle) / 300.0).powi(2))
}

pub fn paint_column(pen: Pen, column: Disc, candle: Vector, flame_size: F64) {
  (center, radius) = (vector.of(column.center), F64(column.radius))
  disc(pen, center, radius, "#3b3850")
  lit_side = center + (candle - center).normalize_or_zero() * radius
  glow = flame_size * warmth(center, candle)
  stops = [(0.0, flame.css(glow)), (0.45, gold.css(0.4 * glow)), (1.0, gold.css(0.0))]
  pen.fill_style = radial(pen, lit_side, 1.7 * radius, stops)
  pen.fill()
  stroke(pen, "#77708c", 2.0)
  for flute in 0..16 {
    disc(
      pen,
      center + vector.polar(tau * F64(flute) / 16.0, 0.82 * radius),
      0.09 * radius,
      "#100d1c66",
    )
  }

  trace_circle(pen, center, 0.6 * radius)
  stroke(pen, "#100d1c66", 2.0)
}

pub fn paint_seat(pen: Pen, seat: Vector) {
  disc(pen, seat, F64(seat_radius), "#1d2340")
  stroke(pen, moonlight.css(0.9), 3.0)
  disc(pen, seat, F64(seat_radius) - 9.0, "#3c5597")
}

// Shoulders and a head, facing along the x axis.
fn paint_person(pen: Pen, robe: Str, hair: Str) {
  pen.begin_path()
  pen.ellipse(0, 0, 14, 24, 0, 0, tau)
  fill(pen, robe)
  stroke(pen, "#0b0912", 2.0)
  disc(pen, xy(4.0, 0.0), 10.0, "#e9c39b")
  disc(pen, xy(0.5, 0.0), 10.0, hair)
}

pub fn paint_visitor(pen: Pen, seat: Vector, looking_at: Vector) {
  shining(pen, () => halo(pen, seat, 90.0, moonlight, 0.3))
  placed(pen, seat, vector.angle(looking_at - seat), () => {
    for knee in [-9.0, 9.0] { disc(pen, xy(17.0, knee), 9.5, "#4a6fc0") }
    paint_person(pen, robe: "#6f97e8", hair: "#dcdde8")
  })
}

// The walk is the candle's, so the bearer is drawn just behind it.
pub fn paint_bearer(pen: Pen, candle: Vector, heading: F64) {
  placed(pen, candle - vector.polar(heading, 24.0), heading, () => {
    for hand in [-9.0, 9.0] { disc(pen, xy(15.0, hand), 6.0, "#c9573f") }
    paint_person(pen, robe: "#b8432f", hair: "#3a2116")
  })

  disc(pen, candle, 9.0, "#a67c33")
}

pub fn paint_flame(pen: Pen, candle: Vector, size: F64) {
  if size == 0.0 { return }
  shining(pen, () => {
    halo(pen, candle, 75.0 * size, gold, 0.55)
    halo(pen, candle, 22.0 * size, flame, 1.0)
  })

  disc(pen, candle, 5.0 * size, "#fffdf2")
}
