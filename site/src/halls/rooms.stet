// The rooms that were laid out by hand.
import ./masonry { at, beveled, column, inlay }
import ../rules/room { Room }

pub fn porch() -> Room {
  outline = beveled(1440, 880, bevel: 120)
  Room {
    outline,
    door: at(160, 520),
    columns: [column(520, 330), column(1080, 330), column(520, 710), column(1080, 710)],
    seats: [at(800, 700)],
    patches: [
      inlay(outline, at(620, 80), tilt: 4, spread: 10),
      inlay(outline, at(1000, 80), tilt: 5, spread: 9),
      inlay(outline, at(1520, 420), tilt: -14, spread: 8),
      inlay(outline, at(1000, 960), tilt: -18, spread: 10),
    ],
  }
}
