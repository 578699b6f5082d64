// The outline of the floor from which a patch glints, for the player to see. The rule itself is
// `Patch.glints`, and the tests hold this outline to it.
import ./masonry
import ../rules/geometry { Disc, Point }
import ../rules/patch { Patch }
import ../rules/room { Room, Wall }
import ../vector { Vector }

const ray_count = 96

// The patch comes first, and then the far ends of a fan of rays. It's empty if the visitor can't
// see the patch, since no place on the floor would then make it glint.
pub fn outline(room: Room, patch: Patch, visitor: Point) -> List<Vector> {
  if not is_seen(room, patch, visitor) { return [] }
  apex = vector.of(patch.at)
  half_angle = (F64(patch.spread) / 100.0).atan()
  first_angle = mirror_angle(patch, visitor) - half_angle
  walls = room.walls()
  var corners: List<Vector> = [apex]
  for ray in 0..=ray_count {
    direction = vector.polar(first_angle + 2.0 * half_angle * F64(ray) / F64(ray_count))
    stops = walls.filter_map(wall => reach_to_wall(apex, direction, wall))
      + room.columns.filter_map(column => reach_to_column(apex, direction, column))
    corners.push(apex + direction * (stops.min() else 0.0))
  }

  corners
}

pub fn is_seen(room: Room, patch: Patch, visitor: Point) -> Bool {
  patch.facing.dot(patch.at.to(visitor)) > 0 and patch.is_in_sight(visitor, room.columns)
}

// The direction of the middle of the wedge.
pub fn mirror_angle(patch: Patch, visitor: Point) -> F64 {
  2.0 * facing_angle(patch) - vector.angle(vector.of(visitor) - vector.of(patch.at))
}

pub fn facing_angle(patch: Patch) -> F64 { F64(patch.facing.y).atan2(F64(patch.facing.x)) }

fn reach_to_wall(start: Vector, direction: Vector, wall: Wall) -> F64? {
  inward = masonry.inward(wall)
  closing = -direction.dot(inward)
  if closing <= 0.0 { return none }
  max((start - vector.of(wall.from)).dot(inward), 0.0) / closing
}

// How far a ray goes before it meets the column, if it does.
pub fn reach_to_column(start: Vector, direction: Vector, column: Disc) -> F64? {
  to_center = vector.of(column.center) - start
  ahead = to_center.dot(direction)
  depth_squared = F64(column.radius).powi(2) - to_center.cross(direction).powi(2)
  if ahead <= 0.0 or depth_squared <= 0.0 { return none }
  ahead - depth_squared.sqrt()
}
