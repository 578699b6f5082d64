// `Room.is_open` tries only the ends of a leg against the walls, and asks `Disc.blocks` about the
// rest. This file proves that the bearer then has room at every point of the leg.
import ./geometry { Disc, Point }
import ./room { Room, is_50_cm_inside }
import ./shadow_proofs { a_covered_line_is_blocked, covers }

// No point of an open leg is within 18 cm of a column's edge, or of a seat's.
pub proof fn an_open_leg_clears_the_furniture(
  room: Room,
  from: Point,
  to: Point,
  part: Int,
  whole: Int,
) {
  require room.is_open(from, to)
  claim every column in room.columns {
    not covers(Disc { ..column, radius: column.radius + 18 }, from, to, part, whole)
  }

  claim every seat in room.seats {
    not covers(Disc { center: seat, radius: 26 + 18 }, from, to, part, whole)
  }

  prove every disc: Disc {
    disc.blocks(from, to) or not covers(disc, from, to, part, whole)
  } by {
    if covers(disc, from, to, part, whole) {
      a_covered_line_is_blocked(disc, from, to, part, whole)
    }
  }
}

// Whether the exact point that's `part` out of `whole` of the way along a leg is on the inner side
// of the wall from `a` to `b`, and at least 50 cm from it.
spec fn stays_inside(a: Point, b: Point, from: Point, to: Point, part: Int, whole: Int) -> Bool {
  x = (from.x - a.x) * whole + (to.x - from.x) * part
  y = (from.y - a.y) * whole + (to.y - from.y) * part
  is_tall_enough((b.x - a.x) * y - (b.y - a.y) * x, a.to(b).squared(), whole)
}

// Whether a triangle is at least 50 cm tall, given `scale` times twice its area.
spec fn is_tall_enough(twice_area: Int, base_squared: Int, scale: Int) -> Bool {
  opaque

  twice_area > 0 and twice_area * twice_area >= 50 * 50 * base_squared * (scale * scale)
}

// Every point of an open leg is at least 50 cm inside every wall.
pub proof fn an_open_leg_clears_the_walls(
  room: Room,
  from: Point,
  to: Point,
  part: Int,
  whole: Int,
) {
  require room.is_open(from, to), 0 <= part <= whole, whole > 0
  claim every i, corner in room.outline {
    stays_inside(corner, room.outline[(i + 1) % room.outline.size], from, to, part, whole)
  }

  prove every i, corner in room.outline {
    stays_inside(corner, room.outline[(i + 1) % room.outline.size], from, to, part, whole)
  } by {
    between_the_ends(corner, room.outline[(i + 1) % room.outline.size], from, to, part, whole)
  }
}

// Along a leg, the distance from a wall changes evenly, so it's least at one of the ends.
proof fn between_the_ends(a: Point, b: Point, from: Point, to: Point, part: Int, whole: Int) {
  require is_50_cm_inside(a, b, from), is_50_cm_inside(a, b, to), 0 <= part <= whole, whole > 0
  claim stays_inside(a, b, from, to, part, whole)

  first = a.to(b).cross(a.to(from))
  last = a.to(b).cross(a.to(to))
  a_mix_is_tall_enough(first, last, a.to(b).squared(), part, whole)
}

proof fn a_mix_is_tall_enough(first: Int, last: Int, base_squared: Int, part: Int, whole: Int) {
  require first > 0, first * first >= 50 * 50 * base_squared
  require last > 0, last * last >= 50 * 50 * base_squared
  require 0 <= part <= whole, whole > 0

  spec mixed = first * (whole - part) + last * part
  claim is_tall_enough(mixed, base_squared, whole)

  least = min(first, last)
  squaring_keeps_order(least * whole, mixed)
  prove least * least * (whole * whole) >= 50 * 50 * base_squared * (whole * whole)
}

proof fn squaring_keeps_order(small: Int, large: Int) {
  require 0 <= small <= large
  claim small * small <= large * large
}
