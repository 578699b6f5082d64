// The tiles of the picture: dark, catching the light, and lit.
import browser
import ./brush { Pen, disc, fill, flame, halo, shining, trace_polygon }
import ../mosaic/tiling { Tile }
import ../vector { xy }

// How long a piece takes to catch the light, from its first tile to its last.
pub const kindling_seconds = 1.4

// Puts the origin in the middle of the canvas, and fits the picture to it.
pub fn look_at_picture(pen: Pen) {
  size = F64(pen.canvas.width)
  scale = size / (2.0 * tiling.radius + 4.0)
  pen.set_transform(scale, 0, 0, scale, size / 2.0, size / 2.0)
}

pub fn paint_bed(pen: Pen) { disc(pen, xy(0.0, 0.0), tiling.radius + 1.5, "#15100f") }

// A dark tile gives away nothing of its color.
pub fn paint_dark(pen: Pen, tile: Tile) {
  trace_polygon(pen, tile.corners)
  fill(pen, "hsl(262 16% {(15.0 + 2.5 * tile.shade).to_fixed(1)}%)")
}

// `flash` bleaches the tile, from 0 for its own color to 1 for white.
pub fn paint_lit(pen: Pen, tile: Tile, flash: F64 = 0.0) {
  glass = tile.glass
  own = F64(glass.lightness) + tile.shade * (if glass == :gold { 9.0 } else { 5.0 })
  hue = F64(glass.hue) + 3.0 * tile.shade
  trace_polygon(pen, tile.corners)
  fill(
    pen,
    "hsl({hue.to_fixed(0)} {glass.saturation}% {(own + (97.0 - own) * flash).to_fixed(0)}%)",
  )
}

// The light runs in from the rim, and each tile flashes as it's reached.
pub fn paint_kindling(pen: Pen, tile: Tile, seconds: F64) {
  delay = 0.6 * (1.0 - tile.center.length() / tiling.radius) + 0.1 * (tile.shade + 1.0)
  if seconds >= delay {
    paint_lit(pen, tile, flash: max(1.0 - (seconds - delay) / 0.6, 0.0))
  }
}

// Now and then, a tile of gold catches the flame again.
pub fn paint_twinkle(pen: Pen, tile: Tile, time: F64) {
  if tile.glass is not (:gold | :pale_gold) { return }
  age = (time + 500.0 * tile.shade).floor_mod(70.0)
  if age >= 1.0 { return }
  shining(pen, () => halo(pen, tile.center, 6.0, flame, 4.0 * age * (1.0 - age)))
}
