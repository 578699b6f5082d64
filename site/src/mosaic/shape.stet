// The flat shapes that pictures are made of. A picture fills a circle of radius 100 around the
// origin.
import math { pi, tau }
import ../vector { Vector, xy }

pub table Glass | hue: Int | saturation: Int | lightness: Int {
  gold          | 42       | 82              | 56
  pale_gold     | 48       | 92              | 74
  amber         | 28       | 85              | 48
  ivory         | 44       | 45              | 90
  silver        | 215      | 22              | 70
  lapis         | 226      | 68              | 29
  sky           | 210      | 66              | 50
  turquoise     | 178      | 62              | 42
  leaf          | 112      | 42              | 42
  pine          | 156      | 58              | 23
  ruby          | 356      | 68              | 42
  umber         | 20       | 52              | 27
  jet           | 240      | 30              | 11
}

pub data Shape { glass: Glass, outline: List<Vector> }

// A place, as it's written in a picture.
pub type Spot = (Int, Int)

pub fn place(spot: Spot) -> Vector { xy(F64(spot.0), F64(spot.1)) }

pub fn polygon(glass: Glass, corners: [Spot]) -> Shape {
  Shape { glass, outline: corners.map(place) }
}

pub fn circle(glass: Glass, center: Spot, radius: F64) -> Shape {
  star(
    glass,
    center,
    points: 8 + (radius / 4.0).to_int_clamped(0, 40),
    outer: radius,
    inner: radius,
  )
}

pub fn star(glass: Glass, center: Spot, points: Size, outer: F64, inner: F64) -> Shape {
  outline = List.filled_by(2 * points, i => {
    place(center)
      + vector.polar(pi * F64(i) / F64(points) - pi / 2.0, if i % 2 == 0 { outer } else { inner })
  })

  Shape { glass, outline }
}

// A polygon with its corners rounded off. A corner that's given twice stays sharp.
pub fn blob(glass: Glass, corners: [Spot]) -> Shape {
  Shape { glass, outline: rounded(rounded(corners.map(place))) }
}

// Chaikin's method: each edge keeps only its middle half.
fn rounded(outline: [Vector]) -> List<Vector> {
  List.filled_by(2 * outline.size, i => {
    outline[i / 2].mix(outline[(i / 2 + 1) % outline.size], if i % 2 == 0 { 0.25 } else { 0.75 })
  })
}

// An almond that's pointed at both ends.
pub fn leaf(glass: Glass, from: Spot, to: Spot, width: F64) -> Shape {
  (start, end) = (place(from), place(to))
  swept(glass, part => start.mix(end, part), part => 4.0 * part * (1.0 - part) * width)
}

// A curve that leans toward `via`, and tapers from one width to the other.
pub fn ribbon(glass: Glass, from: Spot, via: Spot, to: Spot, widths: (F64, F64)) -> Shape {
  (start, middle, end) = (place(from), place(via), place(to))
  swept(
    glass,
    part => start.mix(middle, part).mix(middle.mix(end, part), part),
    part => widths.0 + (widths.1 - widths.0) * part,
  )
}

fn swept(glass: Glass, spine: fn(F64) -> Vector, width: fn(F64) -> F64) -> Shape {
  var left = List<Vector>(), right = List<Vector>()
  for step in 0..=12 {
    part = F64(step) / 12.0
    across = (spine(part + 0.01) - spine(part - 0.01)).perpendicular().normalize_or_zero()
    left.push(spine(part) + across * (width(part) / 2.0))
    right.push(spine(part) - across * (width(part) / 2.0))
  }

  Shape { glass, outline: left + right.reversed() }
}

// All that's below a wavy line.
pub fn waves(glass: Glass, level: Int, phase: F64) -> Shape {
  crest = List.filled_by(
    51,
    i => xy(4.0 * F64(i) - 100.0, F64(level) + 4.0 * (0.62 * F64(i) + phase).sin()),
  )
  Shape { glass, outline: crest + [xy(100.0, 110.0), xy(-100.0, 110.0)] }
}

pub fn Shape.mirrored(self) -> Shape {
  Shape { ..self, outline: @outline.map(corner => xy(-corner.x, corner.y)) }
}

// The shapes, each with its mirror image.
pub fn paired(shapes: [Shape]) -> List<Shape> {
  shapes.flat_map(shape => [shape, shape.mirrored()])
}

// The shape is turned about the origin, by a number of whole turns.
pub fn Shape.turned(self, turns: F64) -> Shape {
  Shape { ..self, outline: @outline.map(corner => corner.rotate(vector.polar(tau * turns))) }
}

// Copies of a shape all the way around the origin. `shift` turns them by that part of a gap.
pub fn Shape.around(self, count: Size, shift: F64 = 0.0) -> List<Shape> {
  List.filled_by(count, i => @turned((F64(i) + shift) / F64(count)))
}

pub fn Shape.contains(self, place: Vector) -> Bool { vector.encloses(@outline, place) }

expect polygon(:gold, [(0, 0), (10, 0), (0, 10)]).contains(xy(2.0, 2.0))
expect not polygon(:gold, [(0, 0), (10, 0), (0, 10)]).mirrored().contains(xy(2.0, 2.0))
expect leaf(:gold, (0, 0), (0, -40), 10.0).turned(0.25).contains(xy(20.0, 4.0))
