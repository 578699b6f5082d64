// Small pieces that the tests share.
import ./geometry { Disc, Offset, Point }
import ./hall { Hall }
import ./patch { Patch }
import ./walk { Route }
import ./room { Room }

pub fn at(x: Int, y: Int) -> Point { Point { x, y } }

pub fn disc(x: Int, y: Int, radius: Int) -> Disc { Disc { center: at(x, y), radius } }

// The visitor is 45 degrees to the left of both patches, which face each other across the room. So
// the wedges run down and to the right from (500, 100), and up and to the right from (500, 900).
pub const plain_room = Room {
  outline: [at(50, 100), at(1500, 100), at(1500, 900), at(50, 900)],
  door: at(400, 400),
  columns: [disc(1200, 400, 42)],
  seats: [at(100, 500), at(300, 700)],
  patches: [
    Patch { at: at(500, 100), facing: Offset { x: 0, y: 100 }, spread: 10 },
    Patch { at: at(500, 900), facing: Offset { x: 0, y: -100 }, spread: 10 },
  ],
}

// Its known route is 5.1 m long, and its candle lasts for 15.5 m.
pub fn plain_hall() -> Hall {
  Hall.of(plain_room, Route { corners: [at(1000, 400)] }, 200) else panic("the route is complete")
}
