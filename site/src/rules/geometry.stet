// Points and discs on the floor plan. Everything is in whole centimeters, so each answer is exact,
// and the same in every browser. As on a screen, x grows to the right and y grows downward.

import json { Json }

pub const plan_width = 1600
pub const plan_height = 1040

pub data Point { x: Int where 0 <= it <= plan_width, y: Int where 0 <= it <= plan_height }
pub Point is Json

// The way from one point to another.
pub data Offset {
  x: Int where -plan_width <= it <= plan_width,
  y: Int where -plan_height <= it <= plan_height,
}

pub fn Point.to(self, other: Point) -> Offset { Offset { x: other.x - @x, y: other.y - @y } }

pub fn Offset.dot(self, other: Offset) -> Int { @x * other.x + @y * other.y }

// This is positive if `other` points clockwise of this offset, as seen on the screen.
pub fn Offset.cross(self, other: Offset) -> Int { @x * other.y - @y * other.x }

pub fn Offset.squared(self) -> Int { @x * @x + @y * @y }

// The distance in millimeters. It's rounded up, so that no way of cutting up a walk saves wax.
pub fn Point.millimeters_to(self, other: Point) -> Size {
  spec exact_squared = 100 * @to(other).squared()
  claim result * result >= exact_squared
  claim result == 0 or (result - 1) * (result - 1) < exact_squared

  squared = 100 * @to(other).squared()
  root = squared.isqrt()
  if root * root == squared { root } else { root + 1 }
}

// The point that lies `part` out of `whole` of the way to `other`, to the nearest centimeter.
pub fn Point.toward(self, other: Point, part: Size, whole: Size) -> Point {
  require 0 < whole and part <= whole
  claim 2 * ((result.x - @x) * whole - (other.x - @x) * part).abs() <= whole
  claim 2 * ((result.y - @y) * whole - (other.y - @y) * part).abs() <= whole

  rest = whole - part
  Point {
    x: (@x * rest + other.x * part + whole / 2) / whole,
    y: (@y * rest + other.y * part + whole / 2) / whole,
  }
}

pub type Radius = Int where 1 <= it <= plan_height

// A column, or anything else that's round when it's seen from above.
pub data Disc { center: Point, radius: Radius }

pub fn Disc.contains(self, point: Point) -> Bool { @center.to(point).squared() < @radius * @radius }

// Whether the straight line between two points passes through the disc. Grazing it doesn't count.
pub fn Disc.blocks(self, from: Point, to: Point) -> Bool {
  line = from.to(to)
  to_center = from.to(@center)
  ahead = line.dot(to_center)
  if ahead <= 0 { return @contains(from) }
  if ahead >= line.squared() { return @contains(to) }
  aside = line.cross(to_center)
  aside * aside < @radius * @radius * line.squared()
}
