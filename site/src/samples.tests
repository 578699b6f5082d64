// The walks, links and dates that the tests share. Places are in the plan's centimeters. They're
// written out here, so that a slip in a hall or in how links are made can't change them too.
import time { Date }
import ./halls/masonry { at }
import ./rules/geometry { Point }

// Three complete walks in the Porch. The known way is 13.51 m long, and the near way 13.52 m.
pub const known_way: List<Point> = [at(541, 384), at(794, 260), at(1334, 614)]
pub const near_way: List<Point> = [at(541, 384), at(794, 260), at(1400, 660)]

// This is 18.92 m, which is too long for the short candle. The first three legs come to 13.20 m.
// The last wedge's edge crosses y = 620 at x = 1330.4, and the first footfall past that is 5.72 m
// along the last leg.
pub const long_way: List<Point> = [at(760, 520), at(760, 220), at(760, 620), at(1400, 620)]

// The Baptistery's known walk, of 16.43 m.
pub const baptistery_way: List<Point> = [at(570, 863), at(906, 939), at(1017, 132)]

// A page test's clock starts on this date.
pub const tonight = Date { year: 2027, month: 3, day: 1 }

// An earlier night, and its known walk of 18.50 m.
pub const past_night = Date { year: 2027, month: 2, day: 14 }
pub const past_nights_way: List<Point> = [at(1138, 819), at(1379, 692), at(493, 444), at(186, 450)]

// These hold the near way, the long way, the past night's way and the Apse's known walk of 20.65 m.
pub const porch_link = "/?hall=1&walk=0-541-384-794-260-1400-660"
pub const long_link = "/?hall=1&walk=0-760-520-760-220-760-620-1400-620"
pub const night_link = "/?night=2027-02-14&walk=0-1138-819-1379-692-493-444-186-450"
pub const apse_link = "/?hall=4&walk=1-114-272-354-917-563-876-1064-690-1437-619"
