import ./shape { Glass }
import ./tiling
import ../halls/levels { levels }

test "every picture is fully tiled, and has at least five colors that show" {
  for picture in levels.map(level => level.picture) + [:rose(1), :rose(2)] {
    tiles = tiling.lay(picture.shapes())
    expect tiles.size > 2200 and tiles.all(tile => tile.corners.size >= 3)
    expect Glass.all.count(glass => tiles.count(tile => tile.glass == glass) >= 15) >= 5
  }
}
