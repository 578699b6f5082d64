// Small pieces that the tests share.
import ./geometry { Disc, Point }

pub fn at(x: Int, y: Int) -> Point { Point { x, y } }

pub fn disc(x: Int, y: Int, radius: Int) -> Disc { Disc { center: at(x, y), radius } }
