// The pictures that the glints make. Each is a list of shapes, from the back to the front.
import random
import ./shape { Glass, Shape, blob, circle, leaf, paired, polygon, ribbon, star, waves }

pub type Picture = morning_star | fish | owl | tree | ship | sun | dove | peacock | rose(seed: Int)

pub table Picture.title(self) -> Str {
  :morning_star => "The Morning Star"
  :fish         => "The Fish"
  :owl          => "The Night Watch"
  :tree         => "The Pomegranate Tree"
  :ship         => "The Ship"
  :sun          => "The Unconquered Sun"
  :dove         => "The Dove"
  :peacock      => "The Peacock"
  :rose(_)      => "The Night's Rose"
}

pub fn Picture.shapes(self) -> List<Shape> {
  match self {
    :morning_star => morning_star()
    :fish => fish()
    :owl => owl()
    :tree => tree()
    :ship => ship()
    :sun => sun()
    :dove => dove()
    :peacock => peacock()
    :rose(seed) => rose(seed)
  }
}

fn morning_star() -> List<Shape> {
  [circle(:lapis, (0, 0), 100.0), circle(:sky, (0, 0), 62.0), circle(:turquoise, (0, 0), 48.0)]
    + circle(:pale_gold, (0, -78), 6.0).around(8, shift: 0.5)
    + [
      star(:gold, (0, 0), points: 4, outer: 76.0, inner: 20.0).turned(0.125),
      star(:ivory, (0, 0), points: 4, outer: 94.0, inner: 24.0),
      circle(:gold, (0, 0), 15.0),
      circle(:ruby, (0, 0), 8.0),
    ]
}

fn fish() -> List<Shape> {
  [
    circle(:sky, (0, 0), 100.0),
    waves(:lapis, -52, phase: 0.0),
    waves(:turquoise, 58, phase: 1.5),
    waves(:pine, 74, phase: 3.0),
    blob(:ruby, [(-28, -20), (-8, -48), (32, -46), (32, -46), (20, -30), (26, -10)]),
    leaf(:ruby, (-4, 20), (24, 48), 17.0),
    leaf(:amber, (42, 4), (82, -30), 21.0),
    leaf(:amber, (42, 0), (82, 34), 21.0),
    blob(:gold, [(-82, 2), (-48, -32), (8, -32), (54, -2), (54, 6), (8, 34), (-48, 34)]),
    ribbon(:ivory, (-64, 14), (-14, 38), (36, 12), (7.0, 7.0)),
    ribbon(:ruby, (-42, -24), (-26, 0), (-42, 22), (4.5, 4.5)),
    ribbon(:amber, (4, -26), (16, -4), (6, 16), (5.0, 5.0)),
    ribbon(:amber, (22, -18), (32, -2), (24, 12), (5.0, 5.0)),
    leaf(:ruby, (-26, 0), (0, 10), 11.0),
    circle(:ivory, (-54, -5), 7.5),
    circle(:jet, (-54, -5), 3.6),
    circle(:ivory, (-72, -26), 3.8),
    circle(:ivory, (-60, -40), 4.5),
  ]
}

fn owl() -> List<Shape> {
  [
    circle(:lapis, (0, 0), 100.0),
    circle(:pale_gold, (0, -8), 68.0),
    ribbon(:pine, (-84, 56), (0, 70), (84, 56), (10.0, 7.0)),
    blob(:amber, [(-30, -30), (30, -30), (44, 24), (14, 64), (-14, 64), (-44, 24)]),
    blob(:ivory, [(-18, 0), (18, 0), (22, 36), (0, 60), (-22, 36)]),
    blob(:umber, [
      (-38, -64), (-38, -64), (-14, -48), (14, -48), (38, -64), (38, -64), (40, -10), (0, 8),
      (-40, -10),
    ]),
  ]
    + paired([
      leaf(:umber, (32, -12), (28, 60), 23.0),
      circle(:ivory, (17, -26), 15.0),
      circle(:amber, (17, -26), 10.0),
      circle(:jet, (17, -26), 5.8),
      circle(:umber, (8, 20), 2.6),
      circle(:umber, (7, 38), 2.6),
      circle(:gold, (11, 62), 5.5),
      circle(:ivory, (80, 12), 3.6),
      circle(:ivory, (72, -40), 3.6),
    ])
    + [polygon(:gold, [(-7, -17), (7, -17), (0, 2)])]
}

fn tree() -> List<Shape> {
  [waves(:leaf, 68, phase: 0.0), waves(:pine, 80, phase: 2.0)]
    + paired([
      leaf(:pine, (0, -44), (0, -88), 20.0),
      leaf(:leaf, (14, -46), (38, -78), 18.0),
      leaf(:pine, (32, -34), (66, -58), 19.0),
      leaf(:leaf, (44, -14), (84, -22), 18.0),
      leaf(:pine, (46, 8), (84, 20), 18.0),
      leaf(:leaf, (36, 18), (62, 50), 17.0),
      ribbon(:umber, (0, 42), (14, 14), (50, 9), (8.0, 4.5)),
      ribbon(:umber, (0, 20), (12, -10), (48, -15), (8.0, 4.5)),
      ribbon(:umber, (0, -4), (12, -24), (35, -36), (7.0, 4.5)),
      ribbon(:umber, (0, -20), (6, -36), (16, -49), (6.0, 4.5)),
      ribbon(:umber, (0, 48), (3, 68), (22, 74), (12.0, 5.0)),
      circle(:ruby, (26, 38), 8.5),
      circle(:ruby, (33, -1), 7.0),
      circle(:ruby, (52, -31), 6.5),
      circle(:ruby, (25, -42), 6.0),
    ])
    + [ribbon(:umber, (0, 70), (0, 10), (0, -48), (15.0, 5.0))]
}

fn ship() -> List<Shape> {
  [
    waves(:sky, 40, phase: 0.0),
    ribbon(:umber, (0, 36), (0, 0), (0, -84), (5.0, 5.0)),
    polygon(:ruby, [(2, -86), (32, -76), (2, -68)]),
    polygon(:ivory, [(-40, -56), (44, -56), (54, -22), (48, 12), (4, 6), (-36, 12), (-32, -22)]),
    ribbon(:ruby, (-18, -54), (-4, -22), (-14, 8), (12.0, 12.0)),
    ribbon(:ruby, (20, -54), (36, -22), (24, 8), (12.0, 12.0)),
    ribbon(:umber, (-48, -57), (0, -60), (50, -57), (5.0, 5.0)),
    ribbon(:umber, (-50, 40), (-84, 16), (-68, -16), (18.0, 5.0)),
    ribbon(:umber, (50, 40), (72, 28), (76, 0), (18.0, 6.0)),
    polygon(:umber, [(-64, 22), (0, 26), (66, 22), (48, 56), (-46, 56)]),
  ]
    + paired([circle(:ivory, (12, 36), 5.5), circle(:turquoise, (36, 35), 5.5)])
    + [
      waves(:lapis, 54, phase: 2.0),
      waves(:ivory, 66, phase: 4.0),
      waves(:turquoise, 70, phase: 4.0),
      waves(:lapis, 82, phase: 0.0),
    ]
}

fn sun() -> List<Shape> {
  [circle(:lapis, (0, 0), 100.0)]
    + ribbon(:ruby, (0, -40), (14, -62), (-2, -86), (16.0, 2.0)).around(10, shift: 0.5)
    + polygon(:gold, [(-12, -44), (0, -94), (12, -44)]).around(10)
    + [circle(:amber, (0, 0), 51.0), circle(:pale_gold, (0, 0), 45.0)]
    + paired([
      ribbon(:umber, (33, -20), (18, -32), (6, -20), (3.8, 3.8)),
      leaf(:ivory, (6, -10), (34, -10), 12.0),
      circle(:lapis, (19, -10), 4.8),
      circle(:amber, (28, 12), 6.5),
    ])
    + [
      polygon(:amber, [(0, -12), (7, 12), (-7, 12)]),
      ribbon(:ruby, (-15, 22), (0, 34), (15, 22), (5.5, 5.5)),
    ]
}

fn dove() -> List<Shape> {
  [
    circle(:lapis, (0, 0), 86.0),
    circle(:gold, (-40, -8), 26.0),
    leaf(:silver, (-6, 4), (-8, -76), 24.0),
    leaf(:silver, (24, 32), (78, 26), 16.0),
    leaf(:ivory, (22, 30), (72, 46), 16.0),
    leaf(:silver, (20, 30), (56, 62), 16.0),
    leaf(:silver, (0, 14), (66, -10), 18.0),
    leaf(:ivory, (0, 12), (68, -34), 19.0),
    leaf(:silver, (-2, 12), (54, -56), 19.0),
    leaf(:ivory, (-6, 12), (32, -74), 22.0),
    blob(:ivory, [(-50, -8), (-28, -12), (-8, -8), (18, 0), (44, 40), (-6, 46), (-44, 26)]),
    circle(:ivory, (-40, -8), 14.0),
    ribbon(:leaf, (-64, -8), (-72, 22), (-50, 52), (4.0, 4.0)),
    leaf(:leaf, (-66, 14), (-82, 30), 9.0),
    leaf(:leaf, (-60, 36), (-38, 42), 9.0),
    leaf(:leaf, (-54, 46), (-36, 68), 11.0),
    polygon(:ruby, [(-51, -11), (-69, -3), (-51, 0)]),
    circle(:jet, (-42, -11), 2.8),
  ]
}

fn peacock() -> List<Shape> {
  feather = [
    leaf(:leaf, (0, -10), (0, -86), 20.0),
    circle(:gold, (0, -70), 13.0),
    circle(:turquoise, (0, -69), 9.0),
    circle(:lapis, (0, -68), 5.0),
  ]
  fan = List
    .filled_by(9, i => F64(i - 4) / 12.0)
    .flat_map(turns => feather.map(shape => shape.turned(turns)))
  [circle(:pine, (0, 0), 100.0), waves(:gold, 62, phase: 0.0), circle(:gold, (0, 0), 44.0)]
    + fan
    + [
      circle(:pale_gold, (0, 0), 42.0),
      ribbon(:umber, (-7, 58), (-7, 72), (-12, 84), (4.0, 4.0)),
      ribbon(:umber, (7, 58), (7, 72), (12, 84), (4.0, 4.0)),
      blob(:lapis, [(-10, 8), (10, 8), (30, 44), (0, 72), (-30, 44)]),
      ribbon(:lapis, (0, 30), (10, 0), (0, -20), (22.0, 11.0)),
      leaf(:sky, (0, 16), (0, 60), 15.0),
      polygon(:ruby, [(-9, -25), (-25, -16), (-8, -14)]),
      ribbon(:turquoise, (2, -26), (4, -34), (10, -40), (3.5, 8.0)),
      circle(:lapis, (-1, -20), 10.0),
      circle(:ivory, (-3, -22), 2.6),
    ]
}

// A rose window, whose colors and number of petals come from the seed.
fn rose(seed: Int) -> List<Shape> {
  var rng = random.new(seed)
  var darks: List<Glass> = [:lapis, :pine, :ruby]
  var lights: List<Glass> = [:ivory, :sky, :turquoise, :amber]
  rng.shuffle(edit darks)
  rng.shuffle(edit lights)
  petals = 5 + rng.below(5)
  width = 230.0 / F64(petals)
  [circle(darks[0], (0, 0), 100.0)]
    + circle(lights[0], (0, -78), 8.0).around(petals, shift: 0.5)
    + leaf(:gold, (0, -8), (0, -93), width).around(petals)
    + leaf(darks[1], (0, -34), (0, -78), width / 2.2).around(petals)
    + leaf(lights[1], (0, 0), (0, -62), width / 1.6).around(petals, shift: 0.5)
    + [
      circle(darks[2], (0, 0), 25.0),
      star(:pale_gold, (0, 0), points: petals, outer: 22.0, inner: 11.0),
    ]
}
