// Which of some points a press is for. `reach` is how many centimeters it may miss by.
import ../rules/geometry { Point }
import ../vector { Vector }

fn miss(point: Point, place: Vector) -> F64 { vector.distance(vector.of(point), place) }

pub fn is_in_reach(point: Point, place: Vector, reach: F64) -> Bool { miss(point, place) <= reach }

// Whether this point is in reach, and no other is nearer.
pub spec fn is_nearest(point: Point, points: [Point], place: Vector, reach: F64) -> Bool {
  miss(point, place) <= reach
    and every other in points { not (miss(other, place) < miss(point, place)) }
}

// Of points that are equally near, this picks the last, which is drawn on top.
pub fn nearest(points: [Point], place: Vector, reach: F64) -> Size? {
  claim (result is none) == every point in points { not is_in_reach(point, place, reach) }
  claim if result is some(index) {
    index < points.size and is_nearest(points[index], points, place, reach)
  }

  var found: Size? = none, least = reach
  for index, point in points {
    invariant match found {
      none => identical(least, reach)
        and every other in points[..index] { not is_in_reach(other, place, reach) }
      some(best) => best < index
        and identical(least, miss(points[best], place))
        and is_nearest(points[best], points[..index], place, reach)
    }

    distance = miss(point, place)
    if distance <= least { (found, least) = (index, distance) }
  }

  found
}
