import ./shape { Glass }
import ./tiling

test "every picture is fully tiled, and has at least five colors that show" {
  for picture in Picture.all {
    tiles = tiling.lay(picture.shapes())
    expect tiles.size > 2200 and tiles.all(tile => tile.corners.size >= 3)
    expect Glass.all.count(glass => tiles.count(tile => tile.glass == glass) >= 15) >= 5
  }
}
