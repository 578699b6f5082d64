// The patches on the walls, their wedges on the floor, and their glints.
import browser
import math { tau }
import ./brush {
  Color, Pen, fill, flame, gold, halo, placed, radial, shining, stroke, trace_line, trace_polygon,
  warning,
}
import ../halls/masonry
import ../halls/wedge
import ../rules/patch { Patch }
import ../rules/room { Room }
import ../vector { Vector, xy }

// Wedges add up, so the floor is brightest where they cross.
pub fn paint_wedge(pen: Pen, outline: [Vector], color: Color, strength: F64) {
  apex = outline.first() else return
  if strength <= 0.0 { return }
  shining(pen, () => {
    trace_polygon(pen, outline)
    stops = [(0.0, 0.42), (0.2, 0.2), (1.0, 0.12)].map(
      ((part, opacity)) => (part, color.css(opacity * strength))
    )
    pen.fill_style = radial(pen, apex, 1400.0, stops)
    pen.fill()
    stroke(pen, color.css(0.38 * strength.sqrt()), 1.5)
  })
}

// Two rows of tiles are set into the wall, each of them turned by the patch's tilt.
fn paint_tiles(pen: Pen, room: Room, patch: Patch, color_of: fn(Int) -> Text) {
  wall_angle = vector.angle(masonry.inward(masonry.nearest_wall(room.outline, patch.at)))
  tilt = wedge.facing_angle(patch) - wall_angle
  placed(pen, vector.of(patch.at), wall_angle, () => {
    pen.fill_style = "#0c0912"
    pen.fill_rect(-31, -38, 33, 76)
    for tile in 0..10 {
      placed(pen, xy(-7.5 - 14.5 * F64(tile / 5), 14.5 * F64(tile % 5 - 2)), tilt, () => {
        pen.fill_style = color_of(tile)
        pen.fill_rect(-5.5, -5.5, 11, 11)
      })
    }
  })
}

pub fn paint_dark_patch(pen: Pen, room: Room, patch: Patch) {
  paint_tiles(pen, room, patch, tile => "hsl(38 55% {27 + tile * 7 % 12}%)")
}

// A broken line shows how far the visitor's sight gets, and a cross shows what stops it.
pub fn paint_hidden_patch(pen: Pen, room: Room, patch: Patch, visitor: Vector) {
  paint_tiles(pen, room, patch, tile => "hsl(8 45% {30 + tile * 7 % 12}%)")
  place = vector.of(patch.at)
  direction = (place - visitor).normalize_or_zero()
  reach = room.columns.filter_map(column => wedge.reach_to_column(visitor, direction, column)).min()
  stop = reach.map(length => visitor + direction * (length - 12.0)) else place
  trace_line(pen, [stop, place])
  stroke(pen, warning.css(0.25), 2.5, dash: 7.0)
  trace_line(pen, [visitor, stop])
  stroke(pen, warning.css(0.8), 2.5, dash: 7.0)
  for arm in [xy(8.0, 8.0), xy(8.0, -8.0)] {
    trace_line(pen, [stop - arm, stop + arm])
    stroke(pen, warning.css(), 4.0)
  }
}

pub fn paint_lit_patch(pen: Pen, room: Room, patch: Patch, time: F64) {
  paint_tiles(pen, room, patch, tile => {
    shimmer = (2.2 * time + 2.4 * F64(tile) + F64(patch.at.x)).sin()
    "hsl(45 100% {(70.0 + 12.0 * shimmer).to_fixed(0)}%)"
  })

  shining(pen, () => halo(pen, vector.of(patch.at), 80.0, gold, 0.35))
}

// The light goes from the candle to the patch, and from there to the visitor.
pub fn paint_glint(pen: Pen, candle: Vector, patch: Vector, visitor: Vector, strength: F64) {
  shining(pen, () => {
    trace_line(pen, [candle, patch, visitor])
    stroke(pen, gold.css(0.16 * strength), 11.0)
    stroke(pen, flame.css(0.8 * strength), 2.0)
    halo(pen, visitor, 70.0, flame, 0.5 * strength)
    halo(pen, patch, 150.0 * strength, gold, 0.8)
    trace_polygon(pen, List.filled_by(16, i => {
      length = if i % 4 == 0 { 85.0 } else if i % 2 == 0 { 34.0 } else { 8.0 }
      patch + vector.polar(tau * F64(i) / 16.0 + 0.3, length * strength)
    }))

    fill(pen, flame.css())
  })
}
