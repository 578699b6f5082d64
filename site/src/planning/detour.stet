// Finds the bearer's way around columns and seats. It only proposes corners: the rules still check
// every leg.
import ../halls/masonry
import ../rules/geometry { Disc, Point }
import ../rules/room { Room, wall_clearance }
import ../rules/walk { is_all_open }
import ../vector { Vector }

// These margins, in centimeters, keep a point clear once it's rounded to whole numbers. A detour
// swings wider than anyone stands, so that a few straight legs can get around a curve.
const standing_margin = 1.5
const swinging_margin = 4.0
const most_bends = 8

// The place itself if the bearer can stand there, or else a point just clear of what's in the way.
pub fn footing(room: Room, place: Vector) -> Point {
  exact = vector.nearest_point(place)
  if room.is_open(exact, exact) { return exact }
  var spot = place

  // In a corner, stepping away from one wall can bring the spot too near the next.
  for _ in 0..8 {
    for wall in room.walls() {
      inward = masonry.inward(wall)
      lack = F64(wall_clearance) + standing_margin - (spot - vector.of(wall.from)).dot(inward)
      if lack > 0.0 { spot += inward * lack }
    }
  }

  point = vector.nearest_point(spot)
  obstacle = room.obstacles().first_where(disc => disc.contains(point)) else return point
  beside(obstacle, spot - vector.of(obstacle.center), standing_margin)
}

fn beside(disc: Disc, direction: Vector, margin: F64) -> Point {
  outward = vector.polar(vector.angle(direction), F64(disc.radius) + margin)
  vector.nearest_point(vector.of(disc.center) + outward)
}

// The corners of a walk from the door that visits each mark in turn, like a string pulled tight.
pub fn corners_through(room: Room, marks: [Point]) -> List<Point> {
  claim result.last() == marks.last()
  claim every mark in marks { result.has(mark) }
  claim if is_all_open(room, marks) { result == marks }

  obstacles = room.obstacles()
  var corners = List<Point>()
  for mark in marks {
    corners.append(way(obstacles, corners.last() else room.door, mark))
  }

  corners
}

// The corners after `from`, of which the last is `to`.
pub fn way(obstacles: [Disc], from: Point, to: Point) -> List<Point> {
  claim result.last() == to
  claim if not obstacles.any(disc => disc.blocks(from, to)) { result == [to] }

  without_needless_corners(obstacles, from, bend(obstacles, from, to, most_bends))
}

// Pushes a blocked line out past the obstacle, on the nearer side, and then mends its two halves.
fn bend(obstacles: [Disc], from: Point, to: Point, bends_left: Int) -> List<Point> {
  claim result.last() == to
  claim if not obstacles.any(disc => disc.blocks(from, to)) { result == [to] }

  obstacle = obstacles.first_where(disc => disc.blocks(from, to)) else return [to]
  if bends_left == 0 { return [to] }
  sideways = (vector.of(to) - vector.of(from)).perpendicular()
  is_on_that_side = from.to(to).cross(from.to(obstacle.center)) > 0
  corner = beside(obstacle, if is_on_that_side { -sideways } else { sideways }, swinging_margin)
  bend(obstacles, from, corner, bends_left - 1) + bend(obstacles, corner, to, bends_left - 1)
}

fn without_needless_corners(obstacles: [Disc], from: Point, corners: [Point]) -> List<Point> {
  var kept = List<Point>()
  for i, corner in corners {
    previous = kept.last() else from
    is_needless =
      corners.get(i + 1) is some(next) and not obstacles.any(disc => disc.blocks(previous, next))
    if not is_needless { kept.push(corner) }
  }

  kept
}
