// The pictures that the glints make. Each is a list of shapes, from the back to the front.
import ./shape { Shape, circle, star }

pub type Picture = morning_star

pub table Picture.title(self) -> Str { :morning_star => "The Morning Star" }

pub fn Picture.shapes(self) -> List<Shape> {
  match self {
    :morning_star => morning_star()
  }
}

fn morning_star() -> List<Shape> {
  [circle(:lapis, (0, 0), 100.0), circle(:sky, (0, 0), 62.0), circle(:turquoise, (0, 0), 48.0)]
    + circle(:pale_gold, (0, -78), 6.0).around(8, shift: 0.5)
    + [
      star(:gold, (0, 0), points: 4, outer: 76.0, inner: 20.0).turned(0.125),
      star(:ivory, (0, 0), points: 4, outer: 94.0, inner: 24.0),
      circle(:gold, (0, 0), 15.0),
      circle(:ruby, (0, 0), 8.0),
    ]
}
