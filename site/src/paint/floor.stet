// The floor and the walls as they'd look by daylight. The candle's light is laid over them.
import browser
import math { pi, tau }
import random { Rng }
import ./brush { Pen, disc, fill, placed, stroke, trace_circle, trace_polygon }
import ../halls/masonry
import ../rules/room { Room }
import ../vector { plan_center, xy }

const slab = 64.0
const wall_thickness = 40.0
const grout = "#2c241f"

pub fn paint(pen: Pen, room: Room) {
  var rng = random.new(7)
  outline = room.outline.map(vector.of)
  trace_polygon(pen, outline)
  stroke(pen, "#453a38", 2.0 * wall_thickness + 6.0)
  stroke(pen, "#857468", 2.0 * wall_thickness)

  pen.save()
  pen.clip()
  fill(pen, grout)
  placed(pen, plan_center, pi / 4.0, () => paint_slabs(pen, edit rng))
  placed(pen, plan_center, 0.0, () => paint_roundel(pen, edit rng))
  trace_polygon(pen, outline)
  stroke(pen, grout, 84.0)
  stroke(pen, "#a3917a", 80.0)
  stroke(pen, "#5e332d", 64.0)
  stroke(pen, grout, 8.0)
  pen.restore()

  paint_doorway(pen, room)
}

fn marble(hue: Int, saturation: Int, lightness: Int, edit rng: Rng) -> Text {
  "hsl({hue + rng.below(8)} {saturation}% {lightness + rng.below(7)}%)"
}

fn paint_slabs(pen: Pen, edit rng: Rng) {
  for row in -15..15 {
    for place in -15..15 {
      is_pale = (row + place) % 2 == 0
      pen.fill_style = marble(28, 14, if is_pale { 52 } else { 42 }, edit rng)
      pen.fill_rect(F64(place) * slab + 1.0, F64(row) * slab + 1.0, slab - 2.0, slab - 2.0)
    }
  }
}

// Rings of cut stone around a disc of porphyry, as in the floors of old basilicas.
fn paint_roundel(pen: Pen, edit rng: Rng) {
  center = xy(0.0, 0.0)
  disc(pen, center, 172.0, grout)
  disc(pen, center, 169.0, "#a3917a")
  disc(pen, center, 156.0, "#48554a")
  for ray in 0..28 {
    angle = tau * F64(ray) / 28.0
    base = [vector.polar(angle - 0.11, 112.0), vector.polar(angle + 0.11, 112.0)]
    trace_polygon(pen, [base[0], vector.polar(angle, 155.0), base[1]])
    fill(pen, marble(32, 22, 52, edit rng))
  }

  disc(pen, center, 112.0, grout)
  disc(pen, center, 109.0, "#a3917a")
  disc(pen, center, 96.0, "#6b3d38")
  trace_circle(pen, center, 60.0)
  stroke(pen, "#8d7562", 5.0)
}

fn paint_doorway(pen: Pen, room: Room) {
  wall = masonry.nearest_wall(room.outline, room.door)
  sill = vector.nearest_on_line(vector.of(wall.from), vector.of(wall.to), vector.of(room.door))
  placed(pen, sill, vector.angle(masonry.inward(wall)), () => {
    pen.fill_style = grout
    pen.fill_rect(-wall_thickness - 4.0, -58, wall_thickness + 46.0, 116)
    for step in 0..4 {
      pen.fill_style = "hsl(34 16% {30 + 10 * step}%)"
      pen.fill_rect(-wall_thickness - 3.0 + 21.0 * F64(step), -54, 19, 108)
    }
  })
}
