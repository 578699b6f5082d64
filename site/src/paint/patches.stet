// The patches on the walls, and their wedges on the floor.
import browser
import ./brush { Pen, fill, gold, halo, placed, radial, shining, stroke, trace_polygon }
import ../halls/masonry
import ../halls/wedge
import ../rules/patch { Patch }
import ../rules/room { Room }
import ../vector { Vector, xy }

pub fn paint_wedge(pen: Pen, outline: [Vector]) {
  apex = outline.first() else return
  shining(pen, () => {
    trace_polygon(pen, outline)
    stops = [(0.0, gold.css(0.42)), (0.2, gold.css(0.2)), (1.0, gold.css(0.11))]
    pen.fill_style = radial(pen, apex, 1400.0, stops)
    pen.fill()
    stroke(pen, gold.css(0.3), 1.5)
  })
}

// Two rows of tiles are set into the wall, each of them turned by the patch's tilt.
pub fn paint_patch(pen: Pen, room: Room, patch: Patch) {
  place = vector.of(patch.at)
  wall_angle = vector.angle(masonry.inward(masonry.nearest_wall(room.outline, patch.at)))
  tilt = wedge.facing_angle(patch) - wall_angle
  placed(pen, place, wall_angle, () => {
    pen.fill_style = "#0c0912"
    pen.fill_rect(-31, -38, 33, 76)
    for tile in 0..10 {
      placed(pen, xy(-7.5 - 14.5 * F64(tile / 5), 14.5 * F64(tile % 5 - 2)), tilt, () => {
        pen.fill_style = "hsl(40 62% {36 + tile * 7 % 12}%)"
        pen.fill_rect(-5.5, -5.5, 11, 11)
      })
    }
  })
}
