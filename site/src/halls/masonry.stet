// The pieces that halls are built from.
import ../rules/geometry { Disc, Offset, Point }
import ../rules/patch { Patch, Spread }
import ../rules/room { Wall }
import ../vector { Vector }

pub fn at(x: Int, y: Int) -> Point { Point { x, y } }

pub fn column(x: Int, y: Int, radius: Int = 36) -> Disc { Disc { center: at(x, y), radius } }

// A rectangle in the middle of the plan, with its corners cut off by `bevel`.
pub fn beveled(width: Int, height: Int, bevel: Int) -> List<Point> {
  (left, right) = (800 - width / 2, 800 + width / 2)
  (top, bottom) = (520 - height / 2, 520 + height / 2)
  [
    at(left + bevel, top), at(right - bevel, top), at(right, top + bevel),
    at(right, bottom - bevel), at(right - bevel, bottom), at(left + bevel, bottom),
    at(left, bottom - bevel), at(left, top + bevel),
  ]
}

// The direction from a wall into its room.
pub fn inward(wall: Wall) -> Vector {
  (vector.of(wall.to) - vector.of(wall.from)).perpendicular().normalize_or_zero()
}

pub fn distance_to(wall: Wall, point: Point) -> F64 {
  vector.distance_to_line(vector.of(wall.from), vector.of(wall.to), vector.of(point))
}

pub fn nearest_wall(outline: [Point], point: Point) -> Wall {
  walls = List.filled_by(outline.size, i => Wall {
    from: outline[i],
    to: outline[(i + 1) % outline.size],
  })

  walls.min_by(wall => distance_to(wall, point)) else panic("a room has walls")
}

// A patch on the wall that's nearest to a point, with its tiles turned clockwise by `tilt` degrees.
pub fn inlay(outline: [Point], near: Point, tilt: Int, spread: Spread) -> Patch {
  wall = nearest_wall(outline, near)
  place = vector.nearest_on_line(vector.of(wall.from), vector.of(wall.to), vector.of(near))
  facing = vector.polar(vector.angle(inward(wall)) + F64(tilt).to_radians(), length: 200.0)
  Patch {
    at: vector.nearest_point(place),
    facing: Offset { x: facing.x.round().to_int_clamped(), y: facing.y.round().to_int_clamped() },
    spread,
  }
}

pub fn rectangle(width: Int, height: Int) -> List<Point> {
  (left, right) = (800 - width / 2, 800 + width / 2)
  (top, bottom) = (520 - height / 2, 520 + height / 2)
  [at(left, top), at(right, top), at(right, bottom), at(left, bottom)]
}

// Points that are spaced evenly along an ellipse, clockwise between two angles in degrees.
pub fn arc(center: Point, radii: (Int, Int), degrees: (Int, Int), count: Size) -> List<Point> {
  List.filled_by(count, i => {
    angle = (F64(degrees.0) + F64((degrees.1 - degrees.0) * i) / F64(count - 1)).to_radians()
    offset = vector.polar(angle).times(vector.xy(F64(radii.0), F64(radii.1)))
    vector.nearest_point(vector.of(center) + offset)
  })
}

// A column wherever one of the xs meets one of the ys.
pub fn colonnade(xs: [Int], ys: [Int], radius: Int) -> List<Disc> {
  ys.flat_map(y => xs.map(x => column(x, y, radius)))
}
