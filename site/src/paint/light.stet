// The candle's pool of light, with the shadows of the columns in it.
import browser
import ./brush { Pen, fill, layer, radial, trace_polygon }
import ../rules/geometry { Disc, plan_height, plan_width }
import ../vector { Vector }

const darkness = "rgb(40 42 72)"

// The light is worked out on a small canvas, which is quick, and softens the shadows when it's
// enlarged.
const centimeters_per_pixel = 4

pub fn new_map() -> Pen {
  map = layer(plan_width / centimeters_per_pixel, plan_height / centimeters_per_pixel)
  map.scale(1.0 / F64(centimeters_per_pixel), 1.0 / F64(centimeters_per_pixel))
  map
}

// Covers the plan with the color of the light that falls on each part of it.
pub fn paint(pen: Pen, map: Pen, columns: [Disc], candle: Vector, reach: F64) {
  map.fill_style = radial(map, candle, reach, [
    (0.0, "rgb(255 236 190)"),
    (0.12, "rgb(250 196 125)"),
    (0.32, "rgb(165 115 84)"),
    (0.62, "rgb(80 62 72)"),
    (1.0, darkness),
  ])
  map.fill_rect(0, 0, plan_width, plan_height)
  for column in columns {
    trace_polygon(map, shadow(column, candle))
    fill(map, darkness)
  }

  pen.draw_image(map.canvas, 0, 0, plan_width, plan_height)
}

// The shadow starts where the light grazes the column, and runs on past the edge of the plan.
fn shadow(column: Disc, candle: Vector) -> List<Vector> {
  to_center = vector.of(column.center) - candle
  sine = min(F64(column.radius) / to_center.length(), 1.0)
  grazing = to_center.length() * (1.0 - sine * sine).sqrt()
  (left, right) = (vector.angle(to_center) - sine.asin(), vector.angle(to_center) + sine.asin())
  [(left, grazing), (left, 4000.0), (right, 4000.0), (right, grazing)].map(
    ((angle, length)) => candle + vector.polar(angle, length)
  )
}
