// The walk on the floor, and the marks that can be dragged.
import browser
import ./brush { Color, Pen, disc, flame, stroke, trace_circle, trace_line, warning }
import ../rules/geometry { Point }
import ../rules/hall { Hall }
import ../rules/walk { Walk }
import ../vector { Vector }

const known_walk_color = "#5fe3c4"

// The corners of the part of a walk that lies between two distances from the door.
fn stretch(walk: Walk, from: Int, to: Int) -> List<Vector> {
  corners = walk.legs.filter(leg => from < leg.end() < to).map(leg => leg.to)
  ([walk.place(from)] + corners + [walk.place(to)]).map(vector.of)
}

pub fn paint_walk(pen: Pen, walk: Walk, walked: Int, color: Color) {
  // What was drawn past the end of the walk stays faintly in view, since its marks can be moved.
  beyond = walk.legs.filter(leg => leg.end() > walked).map(leg => vector.of(leg.to))
  trace_line(pen, [vector.of(walk.place(walked))] + beyond)
  stroke(
    pen,
    if walk.ending == :burnt_out { warning.css(0.8) } else { color.css(0.4) },
    3.0,
    dash: 7.0,
  )

  trace_line(pen, stretch(walk, 0, walked))
  stroke(pen, "#140b0a99", 11.0)
  stroke(pen, color.css(), 5.0)
  for glint in walk.glints {
    if glint is some(footfall) and footfall.walked <= walked {
      disc(pen, vector.of(footfall.at), 7.0, "#ffc454")
    }
  }
}

pub fn paint_mark(pen: Pen, mark: Point, is_chosen: Bool) {
  disc(pen, vector.of(mark), if is_chosen { 15.0 } else { 10.0 }, "#1c1420")
  stroke(pen, flame.css(), 4.0)
}

// The leg that a click would add.
pub fn paint_next_leg(pen: Pen, corners: [Point]) {
  trace_line(pen, corners.map(vector.of))
  stroke(pen, flame.css(0.55), 3.0, dash: 7.0)
}

pub fn paint_ring(pen: Pen, place: Vector, radius: F64) {
  trace_circle(pen, place, radius)
  stroke(pen, flame.css(0.85), 3.0)
}

// The ring shows which seat the known walk is for.
pub fn paint_known_walk(pen: Pen, hall: Hall) {
  (room, route) = (hall.room, hall.known_route)
  trace_line(pen, ([room.door] + route.corners).map(vector.of))
  stroke(pen, "#07161499", 10.0)
  stroke(pen, known_walk_color, 4.0, dash: 12.0)
  for corner in route.corners { disc(pen, vector.of(corner), 7.0, known_walk_color) }
  if room.seats.size > 1 {
    trace_circle(pen, vector.of(room.seats[route.seat]), 40.0)
    stroke(pen, known_walk_color, 4.0)
  }
}
