// The walk on the floor, and the marks that can be dragged.
import browser
import ./brush { Pen, disc, flame, stroke, trace_circle, trace_line, warning }
import ../rules/geometry { Point }
import ../rules/walk { Walk }
import ../vector { Vector }

// The corners of the part of a walk that lies between two distances from the door.
fn stretch(walk: Walk, from: Int, to: Int) -> List<Vector> {
  corners = walk.legs.filter(leg => from < leg.end() < to).map(leg => leg.to)
  ([walk.place(from)] + corners + [walk.place(to)]).map(vector.of)
}

pub fn paint_walk(pen: Pen, walk: Walk, walked: Int) {
  // What was drawn past the end of the walk stays faintly in view, since its marks can be moved.
  beyond = walk.legs.filter(leg => leg.end() > walked).map(leg => vector.of(leg.to))
  trace_line(pen, [vector.of(walk.place(walked))] + beyond)
  stroke(
    pen,
    if walk.ending == :burnt_out { warning.css(0.8) } else { flame.css(0.4) },
    3.0,
    dash: 7.0,
  )

  trace_line(pen, stretch(walk, 0, walked))
  stroke(pen, "#140b0a99", 11.0)
  stroke(pen, flame.css(), 5.0)
  for glint in walk.glints {
    if glint is some(footfall) and footfall.walked <= walked {
      disc(pen, vector.of(footfall.at), 7.0, "#ffc454")
    }
  }
}

pub fn paint_mark(pen: Pen, mark: Point, is_chosen: Bool) {
  disc(pen, vector.of(mark), if is_chosen { 15.0 } else { 10.0 }, "#1c1420")
  stroke(pen, flame.css(), 4.0)
}

// The leg that a click would add.
pub fn paint_next_leg(pen: Pen, corners: [Point]) {
  trace_line(pen, corners.map(vector.of))
  stroke(pen, flame.css(0.55), 3.0, dash: 7.0)
}

pub fn paint_ring(pen: Pen, place: Vector, radius: F64) {
  trace_circle(pen, place, radius)
  stroke(pen, flame.css(0.85), 3.0)
}
