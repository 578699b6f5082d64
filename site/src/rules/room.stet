// What stands in a hall, and where the bearer has room to walk.
import ./geometry { Disc, Point, Radius }
import ./patch { Patch }
import ./shadow_proofs { a_wider_disc_blocks_more }

// These are in centimeters.
pub const wall_clearance = 50
pub const bearer_radius = 18
pub const seat_radius = 26

// The outline goes clockwise and is convex, so a wall never hides one part of the room from
// another. The visitor sits on one of the seats.
pub data Room {
  outline: List<Point>,
  door: Point,
  columns: List<Disc>,
  seats: List<Point>,
  patches: List<Patch>,
}

pub data Wall { from: Point, to: Point }

pub fn Room.wall(self, index: Int) -> Wall {
  Wall { from: @outline[index], to: @outline[(index + 1) % @outline.size] }
}

pub fn Room.walls(self) -> List<Wall> { List.filled_by(@outline.size, index => @wall(index)) }

// Whether the point is on the inner side of the wall, and at least `clearance` away from it.
pub fn Wall.clears(self, point: Point, clearance: u8) -> Bool {
  along = @from.to(@to)
  inward = along.cross(@from.to(point))
  inward > 0 and inward * inward >= Int(clearance) * clearance * along.squared()
}

pub fn Room.is_inside(self, point: Point) -> Bool {
  claim result == is_clear_of_the_walls(self, point)

  @outline.size.all_below(index => @wall(index).clears(point, wall_clearance))
}

// The claims in this file spell out the rules' distances, so a slip in a constant is caught too.
spec fn is_clear_of_the_walls(room: Room, point: Point) -> Bool {
  every i, corner in room.outline {
    is_50_cm_inside(corner, room.outline[(i + 1) % room.outline.size], point)
  }
}

// A triangle's height is twice its area, divided by its base.
pub spec fn is_50_cm_inside(from: Point, to: Point, point: Point) -> Bool {
  twice_area = (to.x - from.x) * (point.y - from.y) - (to.y - from.y) * (point.x - from.x)
  base_squared = (to.x - from.x) * (to.x - from.x) + (to.y - from.y) * (to.y - from.y)
  twice_area > 0 and twice_area * twice_area >= 50 * 50 * base_squared
}

// The bearer has shoulders, so the middle of the walk has to stay outside these discs.
pub fn Room.obstacles(self) -> List<Disc> { @columns.map(around_column) + @seats.map(around_seat) }

fn around_column(column: Disc) -> Disc { Disc { ..column, radius: column.radius + bearer_radius } }

fn around_seat(seat: Point) -> Disc { Disc { center: seat, radius: seat_radius + bearer_radius } }

// Whether the bearer can walk straight from one point to the other.
pub fn Room.is_open(self, from: Point, to: Point) -> Bool {
  spec clears_columns = every column in @columns {
    stays_off(column.center, column.radius + 18, from, to)
  }

  spec clears_seats = every seat in @seats { stays_off(seat, 26 + 18, from, to) }
  claim result == (@is_inside(from) and @is_inside(to) and clears_columns and clears_seats)

  // Whatever the margins are, nobody walks through a column or a seat.
  claim if result {
    every column in @columns { not column.blocks(from, to) }
  }

  claim if result {
    every seat in @seats {
      not Disc { center: seat, radius: seat_radius }.blocks(from, to)
    }
  }

  prove every column in @columns {
    if stays_off(column.center, column.radius + 18, from, to) { not column.blocks(from, to) }
  } by {
    if Radius.of(column.radius + 18) is some(radius) {
      a_wider_disc_blocks_more(column, radius, from, to)
    }
  }

  @is_inside(from)
    and @is_inside(to)
    and not @columns.any(column => around_column(column).blocks(from, to))
    and not @seats.any(seat => around_seat(seat).blocks(from, to))
}

spec fn stays_off(center: Point, distance: Int, from: Point, to: Point) -> Bool {
  Radius.of(distance) is some(radius) and not Disc { center, radius }.blocks(from, to)
}
