import math { pi }
import ./shape { circle, polygon }

fn sample() -> List<Tile> {
  lay([
    polygon(:lapis, [(-50, -50), (50, -50), (50, 50), (-50, 50)]),
    circle(:ivory, (50, 0), 20.0),
  ])
}

test "each tile has the color of the top shape under it" {
  tiles = sample()
  for (x, glass) in [(0.0, Glass.lapis), (40.0, :ivory), (80.0, :gold), (95.0, :ruby)] {
    expect tiles.min_by(tile => vector.distance(tile.center, xy(x, 0.0)))?.glass == glass
  }
}

test "the tiles cover most of the circle, and none covers another's middle" {
  tiles = sample()
  covered = tiles.sum(tile => twice_area(tile.corners) / 2.0) / (pi * radius * radius)
  expect 0.7 < covered < 0.9
  for tile in tiles[..200] {
    expect tiles.count(other => vector.encloses(other.corners, tile.center)) == 1
  }
}

test "every patch has about the same share of the picture" {
  tiles = sample()
  for count in [1, 4, 7, 12] {
    for piece in 0..count {
      share = tiles.count(tile => tile.piece(count) == piece) * count * 100 / tiles.size
      expect 85 <= share <= 115
    }
  }
}
