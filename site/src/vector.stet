// The rules use whole centimeters. Drawing and planning need the places in between as well.
import vectors { Vec2 }
import ./rules/geometry { Point, plan_height, plan_width }

pub type Vector = Vec2<F64>

pub const plan_center = xy(F64(plan_width) / 2.0, F64(plan_height) / 2.0)

pub fn xy(x: F64, y: F64) -> Vector { Vec2 { x, y } }

pub fn of(point: Point) -> Vector { xy(F64(point.x), F64(point.y)) }

// Angles are in radians, and turn clockwise on the screen from the right.
pub fn polar(angle: F64, length: F64 = 1.0) -> Vector { xy(angle.cos(), angle.sin()) * length }

pub fn angle(vector: Vector) -> F64 { vector.y.atan2(vector.x) }

pub fn distance(a: Vector, b: Vector) -> F64 { (b - a).length() }

// A place that's off the plan gives the nearest point on its edge.
pub fn nearest_point(place: Vector) -> Point {
  Point {
    x: place.x.round().to_int_clamped(0, plan_width),
    y: place.y.round().to_int_clamped(0, plan_height),
  }
}

// The place on the line between two ends that's nearest to `place`.
pub fn nearest_on_line(from: Vector, to: Vector, place: Vector) -> Vector {
  line = to - from
  if line.length_squared() == 0.0 { return from }
  from.mix(to, (line.dot(place - from) / line.length_squared()).clamp(0.0, 1.0))
}

pub fn distance_to_line(from: Vector, to: Vector, place: Vector) -> F64 {
  distance(place, nearest_on_line(from, to, place))
}

// This counts how often the outline crosses a line that runs to the right from the place.
pub fn encloses(outline: [Vector], place: Vector) -> Bool {
  var is_inside = false
  for i, a in outline {
    b = outline[(i + 1) % outline.size]
    if (a.y > place.y) == (b.y > place.y) { continue }
    if place.x < a.x + (b.x - a.x) * (place.y - a.y) / (b.y - a.y) { is_inside = not is_inside }
  }

  is_inside
}
