// Sets patches on a room's walls at random, in a way that's worth walking.
import random { Rng }
import ./masonry
import ../planning/search
import ../rules/geometry { Point }
import ../rules/patch { Patch }
import ../rules/room { Room, Wall }
import ../vector { plan_center }

const greatest_tilt = 22
const tries = 40
const choices = 3

// These are in centimeters.
const corner_gap = 42.0
const door_gap = 150.0
const patch_gap = 110.0

// Each patch gets its own stretch of wall, and can be seen by each of the visitors. A stretch that
// has no good place is left bare, so there may be fewer than `count`.
pub fn tiled(bare: Room, count: Size, visitors: [Point], edit rng: Rng) -> Room {
  var room = Room { ..bare, patches: [] }
  for stretch in 0..count {
    var good = List<Patch>()
    for _ in 0..tries {
      patch = random_patch(room, (F64(stretch) + rng.float()) / F64(count), edit rng)
      if fits(room, patch) and visitors.all(visitor => is_fair(room, patch, visitor)) {
        good.push(patch)
      }

      if good.size == choices { break }
    }

    should_cross = stretch % 2 == 1
    if good.max_by(patch => merit(room, patch, visitors[0], should_cross)) is some(best) {
      room.patches.push(best)
    }
  }

  room
}

// `part` is how far around the walls it is, from 0 to 1.
fn random_patch(room: Room, part: F64, edit rng: Rng) -> Patch {
  tilt = rng.below(2 * greatest_tilt + 1) - greatest_tilt
  masonry.inlay(room.outline, along_walls(room.walls(), part), tilt, spread: 6 + rng.below(4))
}

fn along_walls(walls: [Wall], part: F64) -> Point {
  var rest = part * walls.sum(length_of)
  for wall in walls {
    if rest <= length_of(wall) {
      return vector.nearest_point(
        vector.of(wall.from).mix(vector.of(wall.to), rest / length_of(wall))
      )
    }

    rest -= length_of(wall)
  }

  walls[0].from
}

fn length_of(wall: Wall) -> F64 { gap(wall.from, wall.to) }

fn gap(a: Point, b: Point) -> F64 { vector.distance(vector.of(a), vector.of(b)) }

fn fits(room: Room, patch: Patch) -> Bool {
  gap(patch.at, room.door) >= door_gap
    and room.outline.all(corner => gap(patch.at, corner) >= corner_gap)
    and room.patches.all(other => gap(patch.at, other.at) >= patch_gap)
}

// A fair patch has room to stand in its wedge, and none of that is in the doorway.
fn is_fair(room: Room, patch: Patch, visitor: Point) -> Bool {
  places = search.standing_places(room, patch, visitor)
  places.size >= 24
    and not patch.glints(room.door, visitor, room.columns)
    and places.all(place => gap(place, room.door) >= door_gap)
}

// Wedges that keep away from the middle make the walk go around the room. Long ones that cross it
// give the walk choices. A good hall has both.
fn merit(room: Room, patch: Patch, visitor: Point, should_cross: Bool) -> Int {
  places = search.standing_places(room, patch, visitor)
  if should_cross { return places.size }
  places.map(place => vector.nearest_point(plan_center).to(place).squared()).min() else 0
}
