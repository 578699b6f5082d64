// `Disc.blocks` decides with a few products. This file proves that it means what it says: some
// point of the line lies inside the disc. Sight, light and the bearer's steps all rely on that.
import ./geometry { Disc, Point, Radius }

// Whether the disc covers the exact point that's `part` out of `whole` of the way along a line.
pub spec fn covers(disc: Disc, from: Point, to: Point, part: Int, whole: Int) -> Bool {
  x = (from.x - disc.center.x) * whole + (to.x - from.x) * part
  y = (from.y - disc.center.y) * whole + (to.y - from.y) * part
  0 <= part <= whole and x * x + y * y < disc.radius * disc.radius * whole * whole
}

// Nothing slips through a disc: if any point of a line is inside it, the line is blocked.
pub proof fn a_covered_line_is_blocked(disc: Disc, from: Point, to: Point, part: Int, whole: Int) {
  require covers(disc, from, to, part, whole)
  claim disc.blocks(from, to)

  line = from.to(to)
  to_center = from.to(disc.center)
  ahead = line.dot(to_center)

  // Being covered means that a parabola dips below zero, and `blocks` looks at its lowest point.
  distances_along(disc, from, to, part, whole)
  lowest_point(line.squared(), ahead, to_center.squared() - disc.radius * disc.radius, part, whole)
}

// Nothing is blocked by thin air: a blocked line has one of its ends inside the disc, or else its
// nearest point to the center.
pub proof fn a_blocked_line_is_covered(disc: Disc, from: Point, to: Point) {
  require disc.blocks(from, to)

  spec line = from.to(to)
  spec ahead = line.dot(from.to(disc.center))
  claim covers(disc, from, to, 0, 1)
    or covers(disc, from, to, 1, 1)
    or covers(disc, from, to, ahead, line.squared())

  distances_along(disc, from, to, ahead, line.squared())
  beyond = from.to(disc.center).squared() - disc.radius * disc.radius
  value_at_the_turn(line.squared(), ahead, beyond)
}

pub proof fn a_wider_disc_blocks_more(disc: Disc, radius: Radius, from: Point, to: Point) {
  require radius >= disc.radius
  claim if disc.blocks(from, to) { Disc { ..disc, radius }.blocks(from, to) }

  prove radius * radius >= disc.radius * disc.radius
}

// Along a line, the squared distance to the center, less the squared radius, is a parabola.
spec fn parabola(a: Int, b: Int, c: Int, part: Int, whole: Int) -> Int {
  a * part * part - 2 * b * part * whole + c * whole * whole
}

proof fn distances_along(disc: Disc, from: Point, to: Point, part: Int, whole: Int) {
  spec line = from.to(to)
  spec to_center = from.to(disc.center)
  spec ahead = line.dot(to_center)
  spec aside = line.cross(to_center)
  spec beyond = to_center.squared() - disc.radius * disc.radius
  claim covers(disc, from, to, part, whole)
    == (0 <= part <= whole and parabola(line.squared(), ahead, beyond, part, whole) < 0)
  claim disc.contains(from) == (beyond < 0)
  claim disc.contains(to) == (line.squared() - 2 * ahead + beyond < 0)
  claim aside * aside - disc.radius * disc.radius * line.squared()
    == line.squared() * beyond - ahead * ahead
}

// A parabola that dips below zero is below zero at its lowest point: one of the ends, or the turn.
proof fn lowest_point(a: Int, b: Int, c: Int, part: Int, whole: Int) {
  require a >= 0, 0 <= part <= whole, parabola(a, b, c, part, whole) < 0
  claim if b <= 0 { c < 0 }
  claim if b >= a { a - 2 * b + c < 0 }
  claim if a > 0 { a * c - b * b < 0 }

  rest = whole - part
  turn = a * part - b * whole

  // The first form measures the parabola from its far end, and the second from its turn.
  prove parabola(a, b, c, part, whole)
    == (a - 2 * b + c) * whole * whole + a * rest * rest + 2 * (b - a) * rest * whole
  prove a * parabola(a, b, c, part, whole) == turn * turn + (a * c - b * b) * whole * whole
  prove turn * turn >= 0
}

proof fn value_at_the_turn(a: Int, b: Int, c: Int) {
  claim if a > 0 and a * c - b * b < 0 { parabola(a, b, c, b, a) < 0 }

  // The turn is `b` out of `a` of the way along.
  prove parabola(a, b, c, b, a) == a * (a * c - b * b)
}
