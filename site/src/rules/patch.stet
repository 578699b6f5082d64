// A patch of wall mosaic, and the rule for when it glints.
import ./geometry { Disc, Offset, Point }

// How far the flame may stray from the perfect reflection, in centimeters for each meter between
// it and the patch. It's the tangent of half the wedge's angle, in hundredths.
pub type Spread = Int where 1 <= it <= 30

// `facing` points straight out of the tiles. They're tilted, so it isn't square to the wall.
pub data Patch { at: Point, facing: Offset, spread: Spread }

// Whether the angles fit, leaving aside anything that's in the way.
pub fn Patch.reflects(self, candle: Point, visitor: Point) -> Bool {
  claim result
    == (is_in_front(self, candle)
      and is_in_front(self, visitor)
      and is_in_wedge(self, candle, visitor))

  // Measure both directions from the tiles: how far out, and how far to the side.
  (candle_out, candle_side) = (@facing.dot(@at.to(candle)), @facing.cross(@at.to(candle)))
  (visitor_out, visitor_side) = (@facing.dot(@at.to(visitor)), @facing.cross(@at.to(visitor)))

  // These go as the cosine and the sine of the sum of the two angles, which is 0 for a mirror.
  agreement = candle_out * visitor_out - candle_side * visitor_side
  miss = candle_out * visitor_side + candle_side * visitor_out
  candle_out > 0 and visitor_out > 0 and 100 * miss.abs() <= @spread * agreement
}

spec fn is_in_front(patch: Patch, point: Point) -> Bool { patch.facing.dot(patch.at.to(point)) > 0 }

// The textbook's version: mirror the line to the visitor, and see how far the candle is from it.
spec fn is_in_wedge(patch: Patch, candle: Point, visitor: Point) -> Bool {
  (normal, sight, light) = (patch.facing, patch.at.to(visitor), patch.at.to(candle))
  mirrored_x = 2 * normal.dot(sight) * normal.x - normal.squared() * sight.x
  mirrored_y = 2 * normal.dot(sight) * normal.y - normal.squared() * sight.y
  along = mirrored_x * light.x + mirrored_y * light.y
  across = mirrored_x * light.y - mirrored_y * light.x
  -patch.spread * along <= 100 * across <= patch.spread * along
}

pub fn Patch.is_in_sight(self, from: Point, columns: [Disc]) -> Bool {
  not columns.any(column => column.blocks(from, @at))
}

pub fn Patch.glints(self, candle: Point, visitor: Point, columns: [Disc]) -> Bool {
  spec is_unblocked = every column in columns {
    not column.blocks(candle, @at) and not column.blocks(visitor, @at)
  }

  claim result == (@reflects(candle, visitor) and is_unblocked)

  @reflects(candle, visitor) and @is_in_sight(candle, columns) and @is_in_sight(visitor, columns)
}

// Light can always go back the way it came, so the candle and the visitor could change places.
pub proof fn light_is_reversible(patch: Patch, candle: Point, visitor: Point, columns: [Disc]) {
  claim patch.glints(candle, visitor, columns) == patch.glints(visitor, candle, columns)
}
